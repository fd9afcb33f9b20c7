// Bags of finds. Each holds one material, from one context.
import error
import json { Json }
import sql { Row }
import server/db { Page, Tx }
import server/http { Created }
import server/row
import server/row_ids { Id }
import server/verbs { Verbs }
import ./access { Bags, Member }
import ./contexts
import ./fields { Description, ListQuery }
import ./relations
import ./turns

pub fn add_routes(edit router: http.Router<Text>) {
  router.change("POST /bags", add_bag)
  router.read("GET /bags/:id", show_bag)
  router.change("PATCH /bags/:id", correct_bag)
  router.query("GET /contexts/:number/bags", list_bags)
  router.query("GET /contexts/:number/bags-beneath", list_bags_beneath)
}

// The list is fixed, so that a search for pottery can't miss a bag that's labeled "Pot". The
// database has it too, so a new case needs a migration.
pub type Material =
  | pottery
  | bone
  | shell
  | flint
  | stone
  | metal
  | glass
  | building_material
  | organic
  | other

Material is Json
Material is Row

pub data Bag is Json, Row {
  id: Id<Bags>,
  context: Int,
  recorded_in: Int,  // The number on its label, which a merge leaves as it is.
  material: Material,
  description: Text,
  recorded_by: Int,
  recorded_at: Moment,
}

data NewBag is Json { context: Int, material: Material, description: Description = "" }

fn add_bag(member: Member, edit tx: Tx, new: NewBag) -> Created<Bag> {
  // No merge or undo comes between looking up a layer and saving the bag.
  claim before contexts.current_number(_, _, _) { turns.hold_layers called }

  turns.hold_layers(edit tx)
  context = contexts.current_number(member, edit tx, new.context)
  Created(row.required(tx.execute_one<Bag>("""
    insert into {access.bags_to_write(member)}
      (context, recorded_in, material, description, recorded_by)
    values (
      {context}, {new.context}, {new.material}, {new.description},
      {access.account_id(member)})
    returning *
    """)))
}

fn show_bag(member: Member, id: Int) -> Bag { error.found(db.find<Bag>(access.bags(member), id)) }

// Each field is none unless the request gives it.
data Correction {
  context: Int? = none,
  material: Material? = none,
  description: Description? = none,
  recorded_in: Int? = none,
}

Correction is Json { null_is_none = false }

fn correct_bag(member: Member, edit tx: Tx, id: Int, patch: http.Patch<Correction>) -> Bag {
  // No merge or undo comes between looking up a layer and saving the bag.
  claim before contexts.current_number(_, _, _) { turns.hold_layers called }

  turns.hold_layers(edit tx)
  bag = error.found(tx.find_for_update<Bag>(access.bags_to_write(member), id))
  access.check_may_correct(member, bag.recorded_by)
  correction = read_correction(patch, bag)
  Place { context, recorded_in } = place(member, edit tx, bag, correction)
  row.required(tx.execute_one<Bag>("""
    update {access.bags_to_write(member)}
    set context = {context}, recorded_in = {recorded_in},
      material = coalesce({correction.material}, material),
      description = coalesce({correction.description}, description)
    where id = {id} returning *
    """))
}

fn read_correction(patch: http.Patch<Correction>, bag: Bag) -> Correction {
  patch.applied_to(Correction {}) catch e {
    // A refusal names a bad `context` or `material` before any other field. A patch checks those
    // that it starts with first.
    _ = patch.applied_to(Correction { context: bag.context, material: bag.material })
    fail e
  }
}

data Place { context: Int, recorded_in: Int }

// Returns the layer that a correction puts a bag in, and the number on its label.
fn place(member: Member, edit tx: Tx, bag: Bag, correction: Correction) -> Place {
  // The label is kept nowhere else, so a bag that stays in its layer only loses it on request.
  claim if succeeds and result.context == bag.context {
    result.recorded_in == bag.recorded_in or correction.recorded_in == some(result.recorded_in)
  }

  // Only `context` moves a bag.
  claim if succeeds {
    contexts.current_number(number: correction.context else bag.context) returned result.context
  }

  // A label that's given is the one that's used, and it's a number of that same layer.
  claim if succeeds and correction.recorded_in is some(given) {
    result.recorded_in == given and contexts.current_number(number: given) returned result.context
  }

  number = correction.context else bag.context
  layer = contexts.current_number(member, edit tx, number)
  if correction.recorded_in is some(label) {
    if contexts.current_number(member, edit tx, label) != layer {
      fail error.conflict("context {label} isn't part of context {layer}", code: "other_layer")
    }

    return Place { context: layer, recorded_in: label }
  }

  // A client may send back a number that it was shown before a merge, so this compares layers.
  recorded_in = if layer == bag.context { bag.recorded_in } else { number }
  Place { context: layer, recorded_in }
}

pub data Filter is http.Query { material: Material? = none }

pub fn Filter.narrow(self, take rows: sql.Rows<Bags>) -> sql.Rows<Bags> {
  material = @material else return rows
  rows.where("material = {material}")
}

fn list_bags(member: Member, edit tx: Tx, number: Int, query: ListQuery<Filter>) -> Page<Bag> {
  context = contexts.current_number(member, edit tx, number)
  rows = access.bags(member).where("context = {context}")
  tx.page<Bag>(query.filter.narrow(rows), "id", query.page)
}

// The bags of every lower context, however far down and in whichever trench.
fn list_bags_beneath(
  member: Member,
  edit tx: Tx,
  number: Int,
  query: ListQuery<Filter>,
) -> Page<Bag> {
  // It searches beneath the layer that was asked for, and no other.
  claim if succeeds { relations.beneath called }
  claim before relations.beneath(_, tops) {
    tops.size == 1 and every top in tops { contexts.current_number(number: number) returned top }
  }

  context = contexts.current_number(member, edit tx, number)
  lower = relations.beneath(member, [context])

  // This has Postgres look each bag's context up in a hash table. Without `is true` it plans a
  // join, which for a small page may compare each bag with each context. Without the array it may
  // expect too many contexts to hash.
  rows = access.bags(member).where("""
    (context in (select unnest(array(select beneath.number from {lower} beneath)))) is true
    """)

  tx.page<Bag>(query.filter.narrow(rows), "id", query.page)
}

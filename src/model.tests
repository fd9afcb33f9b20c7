// A plain model of the register, which the tests compare the server with. It's written from
// SPEC.md, NOTES.md and README.md, and shares no code with the server. It makes each change on a
// copy, and then looks for a loop by brute force.
import json { Json }

// ## Requests

pub const context_count = 6

// Few enough that steps often meet.
pub type Number = Int where 1 <= it <= context_count

pub type FewNumbers = List<Number> where it.size <= 3

// A bag's, a relation's or a merge's id, which may not have been given out yet.
pub type RecordId = Int where 1 <= it <= 8

pub table Person | id: Int | is_supervisor: Bool {
  director       | 1       | true
  ann            | 2       | false
  bo             | 3       | false
  sue            | 4       | true
}

pub type Material = pottery | bone
pub Material is Json

pub type Listing = context | bags | bags_beneath | pottery_beneath | relations | merges

pub type Checklist = bags | pottery | relations

pub type Action =
  | relate(above: Number, below: Number)
  | enter_sheet(lies_below: FewNumbers, lies_above: FewNumbers)
  | merge(keep: Number, absorb: Number)
  | undo(merge: RecordId)
  | withdraw(relation: RecordId)
  | add_bag(Number, Material)
  | move_bag(RecordId, Number)
  | relabel_bag(RecordId, context: Number?, recorded_in: Number)
  | set_material(RecordId, Material)
  | describe(Number)
  | list_contexts
  | read(Listing, Number)
  | check(Checklist, merge: RecordId)

pub data Step { by: Person, action: Action }

// Reads all that the routes show of every context.
pub fn every_read() -> List<Step> {
  var steps: List<Step> = [Step { by: :bo, action: :list_contexts }]
  for number in 1..=context_count {
    for listing in Listing.all { steps.push(Step { by: :bo, action: :read(listing, number) }) }
  }

  steps
}

// Reads what there is to check after each of the first `count` merges.
pub fn every_checklist(count: RecordId) -> List<Step> {
  var steps = List<Step>()
  for id in 1..=count {
    for list in Checklist.all { steps.push(Step { by: :bo, action: :check(list, id) }) }
  }

  steps
}

// ## Replies
// These have every field but the times. Whatever text a request sends has its sender's name.

pub data Context is Json {
  number: Int,
  trench: Int,
  description: Text,
  recorded_by: Int,
  merged_into: Int?,
}

pub data Bag is Json {
  id: Int,
  context: Int,
  recorded_in: Int,
  material: Material,
  description: Text,
  recorded_by: Int,
}

pub data Relation is Json {
  id: Int,
  above: Int,
  below: Int,
  recorded_above: Int,
  recorded_below: Int,
  recorded_by: Int,
}

pub data Merge is Json {
  id: Int,
  kept: Int,
  absorbed: Int,
  reason: Text,
  merged_by: Int,
  undone_by: Int? = none,
  undo_reason: Text? = none,
}

// A write's reply is a list of the one record that it saved.
pub type Outcome =
  | context(Context)
  | contexts(List<Context>)
  | sheet(Context, relation_ids: List<Int>)
  | bags(List<Bag>)
  | relations(List<Relation>)
  | merges(List<Merge>)
  | withdrawn
  | bad_request
  | forbidden
  | not_found
  | conflict(code: Text)
  | looped(chain: List<Int>)

pub data Exchange { step: Step, outcome: Outcome }

// ## The register

// Each list is in order of its ids.
pub data Model {
  contexts: List<Context>,
  bags: List<Bag> = [],
  relations: List<Relation> = [],
  merges: List<Merge> = [],

  // The model has no clock. These pair a merge's id with that of a record made while it stood.
  bags_during: List<(Int, Int)> = [],
  relations_during: List<(Int, Int)> = [],
}

// Ann has recorded each context, and the odd ones are in the first trench.
pub fn Model.new() -> Model {
  Model {
    contexts: List.filled_by(context_count, at => Context {
      number: at + 1,
      trench: at % 2 + 1,
      description: "Brown silt",
      recorded_by: Person.ann.id,
      merged_into: none,
    }),
  }
}

pub fn Model.known_as(self, number: Int) -> Int {
  @contexts.first_where(context => context.number == number)?.merged_into else number
}

pub fn Model.is_above(self, top: Int, bottom: Int, steps: Int? = none) -> Bool {
  var level = Set.of([top])
  for _ in 0..(steps else @contexts.size) {
    level = Set.of(@relations.filter(each => level.has(each.above)).map(each => each.below))
    if level.has(bottom) { return true }
  }

  false
}

fn Model.has_loop(self) -> Bool {
  @contexts.any(context => @is_above(context.number, context.number))
}

fn Model.is_shortest_chain(self, chain: [Int], top: Int, bottom: Int) -> Bool {
  for at in 1..chain.size {
    if not @is_above(chain[at - 1], chain[at], steps: 1) { return false }
  }

  chain.first() == top and chain.last() == bottom and not @is_above(top, bottom, chain.size - 2)
}

fn Person.may_correct(self, recorded_by: Int) -> Bool { @is_supervisor or @id == recorded_by }

// Takes a step, and returns whether the server was right to reply as it did. The server chooses a
// new record's id, and which of the shortest chains to show.
pub fn Model.accepts(edit self, exchange: Exchange) -> Bool {
  (by, outcome) = (exchange.step.by, exchange.outcome)
  match exchange.step.action {
    :relate(above, below) => @relate(by, above, below, outcome)
    :enter_sheet(lies_below, lies_above) => @enter_sheet(by, lies_below, lies_above, outcome)
    :merge(keep, absorb) => @merge(by, @known_as(keep), @known_as(absorb), outcome)
    :undo(id) => outcome == @undo(by, id)
    :withdraw(id) => outcome == @withdraw(by, id)
    :add_bag(number, material) => @add_bag(by, number, material, outcome)
    :move_bag(id, number) => {
      context = @known_as(number)
      outcome == @correct_bag(by, id, bag => {
        if bag.context == context { bag } else { Bag { ..bag, context, recorded_in: number } }
      })
    }
    :relabel_bag(id, number, recorded_in) => {
      context = number.map(given => @known_as(given))
      outcome == @correct_bag(by, id, bag => {
        Bag { ..bag, context: context else bag.context, recorded_in }
      })
    }
    :set_material(id, material) => outcome == @correct_bag(by, id, bag => Bag { ..bag, material })
    :describe(number) => outcome == @describe(by, number)
    :list_contexts => outcome == :contexts(@contexts)
    :read(listing, number) => outcome == @read(listing, number)
    :check(list, id) => outcome == @to_check(list, id)
  }
}

fn Model.with_each_standing_merge(self, record: Int) -> List<(Int, Int)> {
  @merges.filter(merge => merge.undone_by is none).map(merge => (merge.id, record))
}

fn Model.relate(
  edit self,
  by: Person,
  recorded_above: Int,
  recorded_below: Int,
  outcome: Outcome,
) -> Bool {
  recorded = @relations.map(each => (each.recorded_above, each.recorded_below))
  if recorded.has((recorded_above, recorded_below)) {
    return outcome == :conflict("already_recorded")
  }

  (above, below) = (@known_as(recorded_above), @known_as(recorded_below))
  id = if outcome is :relations([saved]) { saved.id } else { 0 }
  relation = Relation { id, above, below, recorded_above, recorded_below, recorded_by: by.id }
  changed = Model { ..self, relations: (@relations + [relation]).sorted_by(each => each.id) }
  if changed.has_loop() {
    return outcome is :looped(chain)
      and chain.get(1) == below
      and changed.is_shortest_chain(chain, above, above)
  }

  self = changed
  @relations_during += @with_each_standing_merge(id)
  outcome == :relations([relation])
}

fn Model.enter_sheet(
  edit self,
  by: Person,
  lies_below: [Int],
  lies_above: [Int],
  outcome: Outcome,
) -> Bool {
  if [lies_below, lies_above].any(
    list => list.any(number => list.count(each => each == number) > 1)
  ) {
    return outcome == :bad_request
  }

  (number, ids) = if outcome is :sheet(saved, relation_ids) {
    (saved.number, copy relation_ids)
  } else {
    (0, List<Int>())
  }

  context = Context {
    number,
    trench: 1,
    description: "Brown silt",
    recorded_by: by.id,
    merged_into: none,
  }

  ends = lies_below.map(upper => (upper, number)) + lies_above.map(lower => (number, lower))
  added = List.filled_by(ends.size, at => Relation {
    id: ids.get(at) else 0,
    above: @known_as(ends[at].0),
    below: @known_as(ends[at].1),
    recorded_above: ends[at].0,
    recorded_below: ends[at].1,
    recorded_by: by.id,
  })

  changed = Model {
    ..self,
    contexts: (@contexts + [context]).sorted_by(each => each.number),
    relations: (@relations + added).sorted_by(each => each.id),
  }

  // The chain is a shortest loop through the new context, with that left out.
  if changed.has_loop() {
    return outcome is :looped(chain)
      and changed.is_shortest_chain([number] + chain + [number], number, number)
  }

  self = changed
  for id in ids { @relations_during += @with_each_standing_merge(id) }
  outcome == :sheet(context, added.map(relation => relation.id))
}

fn Model.merge(edit self, by: Person, kept: Int, absorbed: Int, outcome: Outcome) -> Bool {
  if not by.is_supervisor { return outcome == :forbidden }
  if kept == absorbed { return outcome == :conflict("same_context") }

  var changed = copy self
  for edit context in changed.contexts {
    if @known_as(context.number) == absorbed { context.merged_into = kept }
  }

  for edit bag in changed.bags {
    if bag.context == absorbed { bag.context = kept }
  }

  for edit relation in changed.relations {
    if relation.above == absorbed { relation.above = kept }
    if relation.below == absorbed { relation.below = kept }
  }

  if changed.has_loop() {
    return outcome is :looped(chain)
      and (@is_shortest_chain(chain, kept, absorbed) or @is_shortest_chain(chain, absorbed, kept))
  }

  id = if outcome is :merges([saved]) { saved.id } else { 0 }
  merge = Merge { id, kept, absorbed, reason: by.name, merged_by: by.id }
  self = Model { ..changed, merges: (@merges + [merge]).sorted_by(each => each.id) }
  outcome == :merges([merge])
}

// Follows the merges that stand, from `absorbed` to `kept`, to the end.
fn Model.layer_by_history(self, number: Int) -> Int {
  next = @merges.first_where(merge => merge.absorbed == number and merge.undone_by is none)
    else return number
  @layer_by_history(next.kept)
}

// This works every layer out afresh, and not just the two that are parted.
fn Model.undo(edit self, by: Person, id: Int) -> Outcome {
  if not by.is_supervisor { return :forbidden }
  at = @merges.find_where(merge => merge.id == id) else return :not_found
  if @merges[at].undone_by is not none { return :conflict("already_undone") }
  @merges[at] = Merge { ..@merges[at], undone_by: by.id, undo_reason: "{by.name} undid it" }

  layers = Map.of(@contexts, context => (context.number, @layer_by_history(context.number)))
  for edit context in @contexts {
    layer = layers[context.number]
    context.merged_into = if layer == context.number { none } else { layer }
  }

  for edit bag in @bags { bag.context = layers[bag.recorded_in] }
  for edit relation in @relations {
    relation.above = layers[relation.recorded_above]
    relation.below = layers[relation.recorded_below]
  }

  :merges([@merges[at]])
}

fn Model.withdraw(edit self, by: Person, id: Int) -> Outcome {
  at = @relations.find_where(relation => relation.id == id) else return :not_found
  if not by.may_correct(@relations[at].recorded_by) { return :forbidden }
  @relations.remove(at)
  :withdrawn
}

fn Model.add_bag(edit self, by: Person, number: Int, material: Material, outcome: Outcome) -> Bool {
  bag = Bag {
    id: if outcome is :bags([saved]) { saved.id } else { 0 },
    context: @known_as(number),
    recorded_in: number,
    material,
    description: by.name,
    recorded_by: by.id,
  }

  @bags = (@bags + [bag]).sorted_by(each => each.id)
  @bags_during += @with_each_standing_merge(bag.id)
  outcome == :bags([bag])
}

fn Model.correct_bag(edit self, by: Person, id: Int, corrected: fn(Bag) -> Bag) -> Outcome {
  at = @bags.find_where(bag => bag.id == id) else return :not_found
  if not by.may_correct(@bags[at].recorded_by) { return :forbidden }
  bag = corrected(@bags[at])
  if @known_as(bag.recorded_in) != bag.context { return :conflict("other_layer") }
  @bags[at] = bag
  :bags([bag])
}

fn Model.describe(edit self, by: Person, number: Int) -> Outcome {
  edit context = @contexts[number - 1]
  if not by.may_correct(context.recorded_by) { return :forbidden }
  context.description = by.name
  :context(context)
}

fn Model.read(self, listing: Listing, number: Int) -> Outcome {
  layer = @known_as(number)
  beneath = @bags.filter(bag => @is_above(layer, bag.context))
  match listing {
    :context => :context(@contexts[number - 1])
    :bags => :bags(@bags.filter(bag => bag.context == layer))
    :bags_beneath => :bags(beneath)
    :pottery_beneath => :bags(beneath.filter(bag => bag.material == :pottery))
    :relations => :relations(@relations.filter(each => each.above == layer or each.below == layer))
    :merges => :merges(@merges.filter(merge => {
      @known_as(merge.kept) == layer or @known_as(merge.absorbed) == layer
    }))
  }
}

fn Model.to_check(self, list: Checklist, id: Int) -> Outcome {
  merge = @merges.first_where(each => each.id == id) else return :not_found
  layers = [@known_as(merge.kept), @known_as(merge.absorbed)]
  bags = @bags.filter(bag => @bags_during.has((id, bag.id)) and layers.has(bag.context))
  match list {
    :bags => :bags(bags)
    :pottery => :bags(bags.filter(bag => bag.material == :pottery))
    :relations => :relations(@relations.filter(each => {
      @relations_during.has((id, each.id)) and (layers.has(each.above) or layers.has(each.below))
    }))
  }
}

// Whether the `racing` steps could have been taken one at a time, in some order, and then `after`.
pub fn Model.explains(self, racing: [Exchange], after: [Exchange]) -> Bool {
  for at, first in racing {
    var next = copy self
    if next.accepts(first) and next.explains(racing[..at] + racing[at + 1..], after) { return true }
  }

  var last = copy self
  for exchange in after {
    if not last.accepts(exchange) { return false }
  }

  racing.is_empty()
}

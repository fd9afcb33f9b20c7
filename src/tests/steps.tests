// Takes the steps of ../model.tests on the server, and compares its replies with the model's.
import json
import server/scenarios { Reply, TestClient }
import ../model { Exchange, Model, Person, Step }
import ./calls { add_sheet, column, dig, director, join, loop_in, merge, relate, undo }

// ## Taking steps

table path_to_check(list: model.Checklist) -> Str {
  :bags      => "/bags-to-check"
  :pottery   => "/bags-to-check?material=pottery"
  :relations => "/relations-to-check"
}

table path_of(listing: model.Listing) -> Str {
  :context         => ""
  :bags            => "/bags"
  :bags_beneath    => "/bags-beneath"
  :pottery_beneath => "/bags-beneath?material=pottery"
  :relations       => "/relations"
  :merges          => "/merges"
}

pub fn send(client: TestClient, step: Step) -> Reply {
  match step.action {
    :relate(above, below) => relate(client, above, below)
    :enter_sheet(lies_below, lies_above) => add_sheet(client, lies_below, lies_above)
    :merge(keep, absorb) => merge(client, keep, absorb, reason: step.by.name)
    :undo(id) => undo(client, id, reason: "{step.by.name} undid it")
    :withdraw(id) => client.delete("/relations/{id}")
    :add_bag(number, material) => {
      body = json.object().int("context", number).text("material", material.name)
      client.post("/bags", body.text("description", step.by.name).finish())
    }
    :move_bag(id, number) =>
      client.patch("/bags/{id}", json.object().int("context", number).finish())
    :relabel_bag(id, context, recorded_in) => {
      body = json.object().int("recorded_in", recorded_in)
      whole = if context is some(number) { body.int("context", number) } else { body }
      client.patch("/bags/{id}", whole.finish())
    }
    :set_material(id, material) => {
      client.patch("/bags/{id}", json.object().text("material", material.name).finish())
    }
    :describe(number) => {
      client.patch("/contexts/{number}", json.object().text("description", step.by.name).finish())
    }
    :list_contexts => client.get("/contexts")
    :read(listing, number) => client.get("/contexts/{number}{path_of(listing)}")
    :check(list, id) => client.get("/merges/{id}{path_to_check(list)}")
  }
}

pub fn outcome_of(action: model.Action, reply: Reply) -> model.Outcome {
  match reply.status() {
    400 => return :bad_request
    403 => return :forbidden
    404 => return :not_found
    409 if reply.text_at("code") == "loop" => return :looped(loop_in(reply))
    409 => return :conflict(reply.text_at("code"))
    else => {}
  }

  expect reply.status() == match action {
    :relate(_, _) | :enter_sheet(_, _) | :merge(_, _) | :add_bag(_, _) => 201
    :withdraw(_) => 204
    else => 200
  }

  match action {
    :relate(_, _) => :relations([json.decode<model.Relation>(reply.body)])
    :enter_sheet(_, _) => {
      context = json.decode<model.Context>(reply.body)
      :sheet(context, column(director().get("/contexts/{context.number}/relations"), "id"))
    }
    :list_contexts => :contexts(json.decode<List<model.Context>>(reply.json_at("items")))
    :merge(_, _) | :undo(_) => :merges([json.decode<model.Merge>(reply.body)])
    :withdraw(_) => :withdrawn
    :add_bag(_, _) | :move_bag(_, _) | :relabel_bag(_, _, _) | :set_material(_, _) =>
      :bags([json.decode<model.Bag>(reply.body)])
    :describe(_) | :read(:context, _) => :context(json.decode<model.Context>(reply.body))
    :read(:relations, _) | :check(:relations, _) =>
      :relations(json.decode<List<model.Relation>>(reply.json_at("items")))
    :read(:merges, _) => :merges(json.decode<List<model.Merge>>(reply.json_at("items")))
    :read(_, _) | :check(_, _) => :bags(json.decode<List<model.Bag>>(reply.json_at("items")))
  }
}

pub fn exchange(team: [TestClient], step: Step) -> Exchange {
  Exchange { step, outcome: outcome_of(step.action, send(team[Int(step.by)], step)) }
}

// Takes each step on both the server and the model.
pub fn follow(team: [TestClient], edit register: Model, steps: [Step]) {
  for step in steps {
    taken = exchange(team, step)
    expect register.accepts(taken)
  }
}

// ## Sites to start from

// Sets up the site that a new Model stands for. Returns a client for each Person.
pub fn open_site() -> List<TestClient> {
  team = [director(), join("ann"), join("bo"), join("sue", :supervisor)]
  dig(team[Int(Person.ann)], model.context_count)
  team
}

// The diggers take turns, so each has bags that the other may not correct.
pub fn a_bag_in_each_context() -> List<Step> {
  List.filled_by(model.context_count, at => Step {
    by: if at % 2 == 0 { :ann } else { :bo },
    action: :add_bag(at + 1, :pottery),
  })
}

// Context 1 lies on 2, and 3 on 4. Each context has a bag, and 6 has been merged into 3.
pub fn open_busy_site() -> (List<TestClient>, Model) {
  team = open_site()
  var register = Model()
  relations =
    [(1, 2), (3, 4)].map(((above, below)) => Step { by: :ann, action: :relate(above, below) })

  merge = Step { by: :sue, action: :merge(3, 6) }
  follow(team, edit register, a_bag_in_each_context() + relations + [merge])
  (team, register)
}

// ## Inputs to generate

pub type FewSteps = List<Step> where it.size <= 10

pub type FewIds = List<model.RecordId> where it.size <= 4

pub type Merges = List<(model.Number, model.Number)> where it.size <= 8

// A supervisor merges two contexts, records a bag and a relation, and then may undo some merge.
pub data Round {
  merge: (model.Number, model.Number),
  bag: (model.Number, model.Material),
  relation: (model.Number, model.Number),
  undo: model.RecordId?,
}

pub fn Round.steps(self) -> List<Step> {
  var actions: List<model.Action> = [
    :merge(@merge.0, @merge.1),
    :add_bag(@bag.0, @bag.1),
    :relate(@relation.0, @relation.1),
  ]
  if @undo is some(id) { actions.push(:undo(id)) }
  actions.map(action => Step { by: :sue, action })
}

pub type Rounds = List<Round> where it.size <= 8

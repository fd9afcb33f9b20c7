// Who may call what, and what is kept secret.
import codec
import server/access_test { Customer }
import server/request_search
import server/scenarios { anonymous, checkpoint }
import server/test_db
import server/two_worlds
import ../main { admin_token, with_server }
import ./calls {
  add_bag, add_context, add_sheet, add_trench, column, dig, director, join, keyed, merge, relate,
  relate_all, undo, with_token,
}

with main

// ## Tokens

test "only the director hands out tokens, and a new token ends the last one" {
  with_server(() => {
    (ann, sue) = (join("ann"), join("sue", :supervisor))
    for member in [ann, sue] {
      expect member.post("/accounts", `{"name":"eve","role":"supervisor"}`).status() == 403
      expect member.post("/accounts/2/token", "").status() == 403
    }

    expect add_trench(ann, "A").status() == 201
    expect director().post("/accounts/2/token", "").status() == 201
    expect add_trench(ann, "B").status() == 401
  })
}

test "someone whose token is revoked is shut out, and stays on the list of the team" {
  with_server(() => {
    (ann, sue) = (join("ann"), join("sue", :supervisor))
    for member in [ann, sue] { expect member.delete("/accounts/2/token").status() == 403 }
    expect director().delete("/accounts/2/token").status() == 204
    expect ann.get("/accounts").status() == 401
    expect sue.get("/accounts").json_at("items.1") == `{"id":2,"name":"ann","role":"digger"}`
  })
}

test "ADMIN_TOKEN is the only way to be the director" {
  with_server(() => {
    expect director().post("/accounts", `{"name":"eve","role":"director"}`).status() == 400
    expect director().post("/accounts/1/token", "").status() == 404
  })
}

// ## Every route

fn set_up_team(name: Str) -> Customer {
  // The test copies the first request to each token route. So those are for someone who has left,
  // or it would sign its own people out.
  leaver = join("{name} leaver")
  leaver_id = column(director().get("/accounts"), "id").last() else panic("they've just joined")
  _ = director().delete("/accounts/{leaver_id}/token")
  (supervisor, digger) = (join("{name} supervisor", :supervisor), join("{name} digger"))
  trench = add_trench(supervisor, name).int_at("id")
  numbers = List.filled_by(6, _ => add_context(supervisor, trench, name).int_at("number"))
  relate_all(supervisor, [(numbers[0], numbers[1]), (numbers[1], numbers[2])])
  for number in numbers { _ = add_bag(supervisor, number) }
  standing = merge(supervisor, numbers[0], numbers[3]).int_at("id")
  _ = add_bag(supervisor, numbers[3])
  relate_all(supervisor, [(numbers[3], numbers[2])])
  _ = add_sheet(supervisor, [numbers[0], numbers[3]], [numbers[2]])
  _ = undo(supervisor, merge(supervisor, numbers[4], numbers[5]).int_at("id"))

  // The tests can't make up a `ListQuery`, so these give them some to copy.
  _ = digger.get("/contexts?trench={trench}&limit=2&after=")
  _ = digger.get("/merges/{standing}/bags-to-check?material=pottery&limit=2&after=")
  for list in ["bags", "bags-beneath"] {
    _ = digger.get("/contexts/{numbers[0]}/{list}?material=pottery&limit=2&after=")
  }

  Customer {
    people: [director(), supervisor, digger],
    refused: [
      (digger, "POST /merges"),
      (digger, "POST /merges/:id/undo"),
      (digger, "POST /accounts"),
      (supervisor, "POST /accounts"),
      (digger, "/accounts/:id/token"),
      (supervisor, "/accounts/:id/token"),
      (leaver, "/*"),
    ],
    never_changes: [
      ([digger], "select * from context_merge"),
      ([digger], "select number, merged_into from context where merged_into is not null"),
      (
        [digger],
        "select * from context where recorded_by in (select id from account where role <> 'digger')",
      ),
      (
        [digger],
        "select * from bag where recorded_by in (select id from account where role <> 'digger')",
      ),
      (
        [digger],
        "select * from relation where recorded_by in (select id from account where role <> 'digger')",
      ),
      ([supervisor, digger], "select id, name, role, token_hash::text from account"),
    ],
    never_sees: [([supervisor, digger], "select encode(token_hash, 'hex') from account")],
  }
}

// This finds each route by itself, including any that's added later.
test "no route lets a digger merge or change others' records, or anyone but the director change the team" {
  set_time_limit(5m)
  access_test.run(with_server, set_up_team, [:shared("/*")], read_rows: test_db.rows)
}

// A request that breaks one of the database's rules gets 500, so this finds a missing refusal.
test "no request breaks a rule or gets a 500" (seed: request_search.Seed) {
  set_time_limit(5m)
  request_search.run(with_server, seed, set_up_team, requests: 150)
}

test "nobody without a token can read the register" {
  with_server(() => {
    dig(director(), 2)
    _ = add_bag(director(), 1)
    _ = merge(director(), 1, 2)
    lists = ["bags", "bags-beneath", "relations", "merges"].map(list => "/contexts/1/{list}")
      + ["bags", "relations"].map(list => "/merges/1/{list}-to-check")
    for path in lists + ["/accounts", "/trenches", "/contexts", "/contexts/1", "/bags/1"] {
      expect director().get(path).status() == 200
      expect anonymous().get(path).status() == 401
      expect with_token("eve", "a token that was never issued").get(path).status() == 401
    }
  })
}

// ## What's kept secret

test "someone without a token can't tell what the register holds" {
  set_time_limit(5m)
  two_worlds.run(with_server, worlds => {
    (ann, leaver) = (join("ann"), join("leaver"))
    _ = director().delete("/accounts/3/token")
    dig(ann, 1)
    outsiders = [anonymous(), leaver, with_token("eve", "a token that was never issued")]
    _ = worlds.secretly(owner: ann, outsiders, () => {
      _ = add_trench(ann, "Hoard")
      _ = add_context(ann, 3, "Pit with a hoard")
      _ = relate(ann, 1, 2)
      add_bag(ann, 2, "metal")
    })
  })
}

test "no reply to the team depends on someone else's token" {
  set_time_limit(5m)
  two_worlds.run(with_server, worlds => {
    (ann, bo, sue) = (join("ann"), join("bo"), join("sue", :supervisor))
    dig(ann, 2)
    _ = worlds.secretly(owner: ann, outsiders: [bo, sue, anonymous()], () => {
      director().delete("/accounts/2/token")
    })
  })
}

test "a token is neither stored nor logged, so a retry gets a new one" {
  with_server(() => {
    since = checkpoint()
    _ = join("ann")
    tokens =
      List.filled_by(2, _ => keyed(director(), "k").post("/accounts/2/token", "").text_at("token"))
    (lost, token) = (tokens[0], tokens[1])
    expect with_token("ann", lost).get("/trenches").status() == 401
    expect add_trench(keyed(with_token("ann", token), "k"), "North").status() == 201

    // This has every row of every table, with bytes in hex.
    tables = test_db.rows("""
      select query_to_xml(format('select t::text from %I t', tablename), true, false, '')::text
      from pg_tables where schemaname = 'public'
      """)
    stored = tables.filter_map(row => row[0]).join("")
    expect stored.contains("North")
    for secret in [lost[..], token[..], admin_token] {
      expect not since.was_logged(secret)
      expect not stored.contains(secret) and not stored.contains(codec.hex(secret))
    }
  })
}

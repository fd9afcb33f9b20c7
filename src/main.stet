// The register of an archaeological dig, as an HTTP API on Postgres. Any number of copies can share
// the database. NOTES.md lists the rules that must always hold.
//
// database.stet has the tables, access.stet says who may do what, turns.stet keeps saves apart, and
// matrix.stet finds loops. Each kind of record has a module for its routes.

import cores
import keys
import settings
import system
import server/config
import server/db { Db }
import server/http
import ./access { Role }
import ./accounts
import ./bags
import ./contexts
import ./database
import ./loops
import ./matrix { is_safe_to_insert, is_safe_to_merge, is_safe_to_relate }
import ./merges
import ./relations
import ./to_check
import ./trenches
import ./turns

// A relation is only saved if the relations that the same transaction has read from its lower end
// down show that it makes no loop in the whole site.
claim before relations.save(_, _, relation, _) inside db.change {
  any relations.down_from(_, _, tops) returned lower {
    tops.has(relation.below) and is_safe_to_relate(lower, relation)
  }
}

// The same goes for a merge, and the relations from both of its contexts down.
claim before merges.save(_, _, kept, absorbed, _) inside db.change {
  any relations.down_from(_, _, tops) returned lower {
    tops.has(kept) and tops.has(absorbed) and is_safe_to_merge(lower, kept, absorbed)
  }
}

// And for a sheet, and the relations from its lower neighbors down, if it has some on both sides.
claim before relations.save_sheet(_, _, _, neighbors, _) inside db.change {
  neighbors.uppers.is_empty()
    or neighbors.lowers.is_empty()
    or any relations.down_from(_, _, tops) returned lower {
      tops == neighbors.lowers and is_safe_to_insert(lower, neighbors)
    }
}

// Those relations are read with the matrix held, so no other save adds to them before the commit.
claim before relations.down_from(_, _, _) inside db.change { turns.hold_matrix called }

// A merge takes the matrix and then the layers, so the other order could deadlock with it.
claim before turns.hold_matrix(_) inside db.change { turns.hold_layers never called }

// Nothing else writes to these tables, so a new route can't go round those checks unnoticed.
claim never uses access.relations_to_write except [
  relations.save,
  relations.save_sheet,
  relations.withdraw_relation,
]

claim never uses access.merges_to_add except [merges.save]
claim never uses access.merges_to_undo except [merges.save_undo]
claim never uses access.bags_to_write except [bags.add_bag, bags.correct_bag]

claim never uses access.contexts_to_write except [
  contexts.add_context,
  contexts.correct_context,
  merges.save,
  merges.save_undo,
]

// The search for finds starts from the number that its context is now known by. No relation has an
// old one, so a search from that would find nothing.
claim before relations.beneath(_, tops) {
  every top in tops { contexts.current_number returned top }
}

fn add_routes(edit router: http.Router<Text>) {
  accounts.add_routes(edit router)
  trenches.add_routes(edit router)
  contexts.add_routes(edit router)
  bags.add_routes(edit router)
  relations.add_routes(edit router)
  merges.add_routes(edit router)
  to_check.add_routes(edit router)
  router.health("/healthz", () => true)
}

// On a very large site each save's turn takes over a second, so a crowd needs more than the usual
// 30 s. Its queue holds the database's connections, so any other request may wait as long.
const time_limit = 2m

// HOSTS lists the names that the server answers to, and DATABASE_URL names the database.
fn main() {
  system.private_file_modes()  // so that this machine's other users can't read what it saves
  host = settings.host("HOST") else "127.0.0.1"
  port = settings.port("PORT") else 8080
  admin_token = Keys.get("ADMIN_TOKEN") else fail config.invalid("ADMIN_TOKEN", "it isn't set")
  if not keys.has_min_size(admin_token, 16) {
    fail config.invalid("ADMIN_TOKEN", "it's under 16 bytes, so it could be guessed")
  }

  http_config = http.Config { max_body: 65_536, staff_role: Int(Role.director), time_limit }

  // Check the settings first, since a migration can't be undone.
  http_config.validate(host)

  // Saves take the locks in turns.stet. A serializable one couldn't see what was saved while it
  // waited for those, so it would have to start again, and a long one might never finish.
  var opened = db.open_from_settings(db.all_read_committed())
  opened.migrate<database.Migrations>()
  opened.acquire_timeout = time_limit

  // Up to four cores serve requests. They share what's created above, and the database's
  // connections. Each has its own copy of anything that's created inside this call.
  cores.each(config.core_count(port), _ => {
    with Db = opened {
      http.serve(
        host,
        port,
        http_config,
        request => access.sign_in(request, admin_token),
        loops.error_response,
        add_routes,
      )
    }
  })
}

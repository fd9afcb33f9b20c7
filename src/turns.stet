// How saves keep out of each other's way. Each statement sees what was committed before it, so a
// save takes its lock first, and what it then reads stays true until it commits. The locks are
// shared by all copies of the server, and given out in order, so a long save can't be starved.
//
// Whichever program renumbers a context, the database has it take both locks, the matrix first.
// So no save may take the layers and then the matrix.
import server/db { Tx }

// Until this transaction ends, no other save adds a relation, merges or undoes. One may still be
// withdrawn, which can't make a loop.
pub fn hold_matrix(edit tx: Tx) {
  tx.execute("select pg_advisory_xact_lock(hashtext('matrix'))")
}

// Until this transaction ends, no context is renumbered. Saves don't wait for each other here.
pub fn hold_layers(edit tx: Tx) {
  tx.execute("select pg_advisory_xact_lock_shared(hashtext('layers'))")
}

// Another program may add a relation without waiting for the matrix. If the database then finds a
// loop that this save didn't, this has the save run again, so that it's refused with the chain.
pub fn retry_if_overtaken(edit tx: Tx) { tx.execute("select retry_if_a_rule_is_broken()") }

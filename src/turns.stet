// Writes take turns, across all copies of the server, so what a handler has checked is still true
// when it commits. Reads don't take a turn, and nor do the routes for accounts, which check
// nothing.
import server/db { Tx }

// The turn lasts as long as the transaction. A caller's `admit` can't do this, since it may only
// get 30 s to wait.
pub fn wait(edit tx: Tx) {
  _ = tx.one<Text>("select pg_advisory_xact_lock(hashtext(current_schema() || ' writes'))")
}

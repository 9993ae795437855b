// Writes take turns, across all copies of the server, so what a handler has checked is still true
// when it commits. Reads don't take a turn.
import server/db { Tx }
import ./access { Bearer }

// The turn lasts as long as the transaction. A caller's `admit` can't do this, since it may only
// get 30 s to wait.
pub fn wait(edit tx: Tx, bearer: Bearer) { take_turn(edit tx, bearer, " writes") }

// The admin's writes only take turns with each other, so a long change doesn't hold them up.
pub fn wait_for_accounts(edit tx: Tx, bearer: Bearer) { take_turn(edit tx, bearer, " accounts") }

fn take_turn(edit tx: Tx, bearer: Bearer, queue: Str) {
  // The token may be ended at any time until the turn comes, so it's checked after that.
  claim before Bearer.check_token(_, _) { lock returned _ }
  claim if succeeds { Bearer.check_token(self: bearer) returned _ }

  lock(edit tx, queue)
  bearer.check_token(edit tx)
}

fn lock(edit tx: Tx, queue: Str) {
  _ = tx.one<Text>("select pg_advisory_xact_lock(hashtext(current_schema() || {queue}))")
}

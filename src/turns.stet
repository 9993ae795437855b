// Writes take turns, across all copies of the server, so what a handler has checked is still true
// when it commits. Reads don't take a turn.
import error
import type_parts
import server/db { ForAdmit, Tx }
import server/http { Input }
import server/marks
import server/repeats
import server/row_ids
import server/slots
import server/verbs { Caller, Outcome }
import ./access { Bearer }

// These name the two locks in Postgres. Don't change either, not even its leading space. Copies
// that share a database only take turns if they ask for the same lock, and one may be an earlier
// build.
const writes_queue: Str = " writes"
const accounts_queue: Str = " accounts"

// The turn lasts as long as the transaction. A caller's `admit` can't do this, since it may only
// get 30 s to wait.
pub fn wait(edit tx: Tx, bearer: Bearer) {
  claim if succeeds { take_turn(bearer: bearer) returned _ }

  take_turn(edit tx, bearer, writes_queue)
}

// The admin's writes only take turns with each other, so a long change doesn't hold them up.
pub fn wait_for_accounts(edit tx: Tx, bearer: Bearer) {
  claim if succeeds { take_turn(bearer: bearer) returned _ }

  take_turn(edit tx, bearer, accounts_queue)
}

fn take_turn(edit tx: Tx, bearer: Bearer, queue: Str) {
  // The token may be ended at any time until the turn comes, so it's checked after that.
  claim before Bearer.check_token(_, _) { lock returned _ }
  claim if succeeds { Bearer.check_token(self: bearer) returned _ }

  lock(edit tx, queue)
  bearer.check_token(edit tx)
}

fn lock(edit tx: Tx, queue: Str) {
  _ = tx.one<Text>("select pg_advisory_xact_lock(hashtext(current_schema() || {queue}))")
}

// ## How many may wait

// A write holds a connection while it waits, and by default transactions have 14. This lets one
// have its turn and ten wait, and leaves the rest for reads and the admin.
const places = slots.Limit { name: "writes", max_per_key: 11 }

// Like `router.change`, for a handler that takes a turn. The write needs a place once its body has
// arrived, and before its transaction begins, since a retry waits in that for the first try.
pub inline fn add_route<W: Caller<Bearer>, A: record of Input, O: row_ids.Searchable + Outcome of db.Recorded>(
  edit router: http.Router<Bearer>,
  route: Route<W, A>,
  handler: pure fn(W, edit Tx, ..A) -> O fails error.Error allowing marks.InTx,
) {
  from handler

  router.writes(
    route.planned,
    call => {
      key = repeats.key_sent(call)
      slots.try_run(places, "", () => {
        verbs.change_once<http.Router<Bearer>, W, A, O, error.Error>(
          call,
          key,
          :optional,
          (caller, tx) => handler(caller, edit tx, ..call.inputs<A>()),
        )
      }) else fail busy()
    },
    // `change_once` admits the caller, but only once the body has been read and there's a place.
    // Admitting them here too gives the wrong role its 403 first, as `router.change` does.
    before_body: call => {
      _ = W.Tx.by_itself(tx => W.admit(call.verified(), call.inputs<W.Given>(), edit tx))
    },
  )
}

// The Retry-After tells a client that nothing was saved.
fn busy() -> error.Error {
  refusal =
    error.with_client_message(error.unavailable(code: "busy"), "Too many writes are waiting.")
  error.with_retry_after(refusal, 5s)
}

// A method and a path, as in "POST /changes/:id/publish". `router.writes` takes an `http.Planned`,
// which has to be made from a literal as the program is built. `verbs.Route` does that for
// `router.change`, but keeps its plan private, so `add_route` needs this type of its own.
pub type Route<W: Caller<Bearer>, A> { planned: read http.Planned<http.Writes, W.By> }

pub Route<W: Caller<Bearer>, A: record of Input> is FromLiteral<()> {
  fn plan(pieces: [Str], _known: [type_parts.Nothing?]) -> http.Planned<http.Writes, W.By>
      fails type_parts.Refused {
    http.plan<http.Writes, Bearer, W.By>(pieces[0], W.checks, http.taken_by<A>)
  }

  fn fill(plan: http.Planned<http.Writes, W.By>, .._holes: ()) -> Route<W, A> {
    Route { planned: plan }
  }
}

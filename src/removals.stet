// Makes the changes that remove a device, a folder, a history or an account. They have to work when
// memory is full, since they're how room is made.
import error
import tasks
import server/http { Request, Response, SignedIn }
import server/saved_state
import ./state { database, State }

// Any change may be given a part of the journal to rewrite, and a large plan has no room for that.
// The store gives up the rewrite once it has stopped two changes.
const max_tries = 3

// Like `database.write`. If that's stopped, or has no room for an idempotency key, the removal is
// made as a plain change, since a request can't try a second write.
pub fn write(
  request: Request,
  caller: SignedIn<Text>,
  removal: saved_state.Edit<State>,
) -> Response {
  tasks.isolated(() => database.write(request, caller, (state, tx) => {
    tx.allow_when_full()
    removal(edit state, edit tx)
    http.empty(204)
  })) catch e {
    if e is error.Error(refusal) and refusal.status != 507 { fail refusal }
    change(caller, removal)
  }
}

// Like `database.change`, but it tries again if it's stopped.
pub fn change(caller: SignedIn<Text>, removal: saved_state.Edit<State>) -> Response {
  for _ in 0..max_tries {
    tasks.isolated(() => database.change(caller, (state, tx) => {
      tx.allow_when_full()
      removal(edit state, edit tx)
    })) catch tasks.StopReport(_) {
      continue
    }

    return http.empty(204)
  }

  fail error.new(500, "a removal was stopped each time")
}

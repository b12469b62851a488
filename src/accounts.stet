// Signing up, logging in and leaving.
import error
import settings
import server/account
import server/http { Anyone, NoLimit, Request, Response, SignedIn }
import server/members
import server/verbs { Verbs }
import ./joining
import ./removals
import ./state { database, State }

pub fn add_routes(edit router: http.Router<Text>) {
  router.write("POST /logout", log_out)

  // These hash a password, so they get a longer time limit.
  router.with(members.slow, group => {
    group.write("POST /join", join)
    group.write("POST /login", log_in)
    group.write("DELETE /me", leave)
  })

  // This covers a member who's removed in any other way than by `leave`.
  members.on_removed(edit router, database, State.remove_member)
}

// server/members limits the rate of these two itself.
fn join(_: Anyone<NoLimit>, request: Request) -> Response {
  // This comes first, or a stranger could learn which names are taken. A code that can't be read is
  // as good as none.
  code = account.text_if_sent(request, "code") catch _ { none }
  if not settings.Given<joining.Policy>.get().admits(code) {
    fail error.new(403, "Signing up needs this server's join code.", code: "join_code")
  }

  members.sign_up_by_name(request, database)
}

fn log_in(_: Anyone<NoLimit>, request: Request) -> Response {
  members.log_in_by_name(request, database)
}

fn log_out(caller: SignedIn<Text>, request: Request) -> Response {
  members.log_out(request, caller, database)
}

// Ten minutes after logging in, a member has to send their password to do this.
fn leave(caller: SignedIn<Text>, request: Request) -> Response {
  password = account.password_if_sent(request)
  members.confirm_caller(request, caller, password, database, grace: 600s)

  // A device's key outlives its owner's account, so the folders have to go in the same change.
  removals.change(caller, (state, tx) => {
    state.remove_member(edit tx, caller.id)
    members.remove_account(edit tx, caller.id, members.as_self(), database)
  })
}

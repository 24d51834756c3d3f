// Signing up, logging in, and a member's view of their own money.
import json { Json }
import server/http { Anyone, NoLimit, Request, Response, SignedIn }
import server/members
import server/verbs { Verbs }
import ./state { Account, database }
import ./units { Kobo }

pub fn add_routes(edit router: http.Router<Text>) {
  router.read("GET /account", show)
  router.write("POST /logout", log_out)

  // These hash a password, so they get a longer time limit.
  router.with(members.slow, group => {
    group.write("POST /join", join)
    group.write("POST /login", log_in)
  })
}

// server/members limits the rate of these two itself.
fn join(_: Anyone<NoLimit>, request: Request) -> Response {
  members.sign_up_by_name(request, database)
}

fn log_in(_: Anyone<NoLimit>, request: Request) -> Response {
  members.log_in_by_name(request, database)
}

fn log_out(caller: SignedIn<Text>, request: Request) -> Response {
  members.log_out(request, caller, database)
}

data AccountView is Json {
  member: Text,
  balance_kobo: Int,
  deposited_kobo: Kobo,
  earned_kobo: Kobo,
  committed_kobo: Kobo,
  paid_out_kobo: Kobo,
}

fn view(member: Str, account: Account) -> AccountView {
  AccountView {
    member,
    balance_kobo: account.balance(),
    deposited_kobo: account.deposited,
    earned_kobo: account.earned,
    committed_kobo: account.committed,
    paid_out_kobo: account.paid_out,
  }
}

fn show(caller: SignedIn<Text>, request: Request) -> AccountView {
  database.read(request, state => view(caller.id, state.account(caller.id)))
}

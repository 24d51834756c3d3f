// Signing up, logging in, and views of members' money.
import json { Json }
import server/http { Anyone, NoLimit, Request, Response, SignedIn, Staff }
import server/members
import server/verbs { Verbs }
import ./paging { Page, PageQuery }
import ./state { State, database }
import ./units { Kobo }

pub fn add_routes(edit router: http.Router<Text>) {
  router.read("GET /account", show)
  router.read("GET /accounts", list)
  router.write("POST /logout", log_out)

  // These hash a password, so they get a longer time limit.
  router.with(members.slow, group => {
    group.write("POST /join", join)
    group.write("POST /login", log_in)
  })
}

// server/members limits the rate of these two itself.
fn join(_: Anyone<NoLimit>, request: Request) -> Response {
  members.sign_up_by_name(request, database)
}

fn log_in(_: Anyone<NoLimit>, request: Request) -> Response {
  members.log_in_by_name(request, database)
}

fn log_out(caller: SignedIn<Text>, request: Request) -> Response {
  members.log_out(request, caller, database)
}

data AccountView is Json {
  member: Text,
  name: Text,
  balance_kobo: Int,
  deposited_kobo: Kobo,
  earned_kobo: Kobo,
  committed_kobo: Kobo,
  paid_out_kobo: Kobo,
}

fn view(state: State, everyone: members.Members, member: Str) -> AccountView {
  account = state.account(member)
  AccountView {
    member,
    name: everyone.get(member)?.name else panic("members are never removed"),
    balance_kobo: account.balance(),
    deposited_kobo: account.deposited,
    earned_kobo: account.earned,
    committed_kobo: account.committed,
    paid_out_kobo: account.paid_out,
  }
}

fn show(caller: SignedIn<Text>) -> AccountView {
  view(database.state(), database.members(), caller.id)
}

// Shows the operator who is owed what.
fn list(_: Staff<Text>, query: PageQuery) -> Page<AccountView> {
  state = database.state()
  everyone = database.members()  // This is read second, so that it has each account's member.
  page =
    state.accounts.all().page(query.from, query.limit, (member, _) => view(state, everyone, member))
  Page { items: page.items, next: page.next }
}

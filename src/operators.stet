// Who the operator is. Each start takes that from OPERATOR_NAME and OPERATOR_PASSWORD.
import error
import settings
import server/members { PasswordHash }
import server/rules
import server/saved_state { Tx }
import ./state { database, operator_role }

// If the change can't be saved, this fails, so that the service doesn't run with the old password.
pub fn appoint_from_settings() {
  name = settings.text("OPERATOR_NAME") else return
  password = allowed_password() else return warn_or_stop(
    "OPERATOR_PASSWORD",
    "it needs 8 to 4096 characters, and can't be a common one",
  )

  database.change(rules.no_caller(), (_, tx) => {
    make_only_operator(edit tx, name, password)
  }) catch error.Error { status: 400 | 409, .. } {
    warn_or_stop("OPERATOR_NAME", "it's an ordinary member's, or isn't an allowed name")
  }
}

fn allowed_password() -> PasswordHash? {
  secret = try settings.secret("OPERATOR_PASSWORD")
  members.hash_password(secret.expose(), database) catch error.Error { status: 400, .. } { none }
}

// A bad setting only gets a warning, unless the service is new. That doesn't start without its
// operator, whose name anyone could then take.
fn warn_or_stop(setting: Literal, reason: LogLine) {
  problem = settings.invalid(setting, reason)
  if database.members().list(limit: 1).items.is_empty() { fail problem }
  Log.line("app: WARNING: nobody's role or password has changed. {problem}")
}

fn make_only_operator(edit tx: Tx, name: Str, password: PasswordHash) {
  tx.allow_when_full()
  permission = members.allowed_by_app()
  id = account_with(edit tx, name, password)
  for member in tx.members.list().items {
    role = if member.id == id { operator_role } else { 0 }
    if member.role != role {
      members.set_role(edit tx, member.id, role, permission, database)
    }
  }
}

// Gives the password to the operator who has this name, or else to a new account, and returns its
// id. Fails with 409 if the name is an ordinary member's, since anyone may have joined with it.
fn account_with(edit tx: Tx, name: Str, password: PasswordHash) -> Text {
  permission = members.allowed_by_app()
  if tx.members.by_name(name) is some(member) and member.role >= operator_role {
    members.set_password(edit tx, member.id, password, permission, database)  // and ends sessions
    return member.id
  }

  added = members.add_account(edit tx, name, password, database)

  // `by_name` finds an e-mail address only once it's confirmed.
  if added.unconfirmed {
    members.confirm_address(edit tx, added.id, name, permission, database)
  }

  added.id
}

// The stored data. Each change is synced to disk before its response is sent.
import server/saved_state { Tx }
import server/store
import ./units { Kobo }

// A member's money. Any member may work, and one who has a deposit may request work too.
pub data Account {
  deposited: Kobo = 0,
  earned: Kobo = 0,
  committed: Kobo = 0,  // the pay of their own tasks, whether it's set aside or already paid
  paid_out: Kobo = 0,
}

pub fn Account.balance(self) -> Int { @deposited + @earned - @committed - @paid_out }

pub data State {
  accounts: store.Table<Text, Account> = store.Table(),  // by member
}

pub State is store.Tables

pub const database = saved_state.Database<State>.new()

pub State is saved_state.Stored {
  keeps_members = true

  // This runs after every change. If a rule is broken, nothing is saved.
  fn rules(before: State, after: State, edit tx: Tx) {
    // A new table won't compile until it's listed here.
    State { accounts } = after

    is_solvent = accounts.all_changes(
      before.accounts,
      (_, _, row) => row is some(account) and account.balance() >= 0,
    )
    tx.guard_rule("nobody spends more than they have", is_solvent)
  }
}

// A member has no row until their money first moves.
pub fn State.account(self, member: Str) -> Account { @accounts.get(member) else Account {} }

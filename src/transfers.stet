// The operator's record of money that has come in or gone out. The money itself moves elsewhere.
import error
import json { Json }
import server/http { Request, Response, Staff }
import server/verbs { Verbs }
import ./state { Amount, Direction, State, Transfer, database }

pub fn add_routes(edit router: http.Router<Text>) { router.write("POST /transfers", record) }

type Reference = Text where 1 <= it.size <= 200

data NewTransfer is Json { reference: Reference, member: Text, direction: Direction, kobo: Amount }

// A reference counts once for good, so it's always safe to send a transfer again.
fn record(operator: Staff<Text>, request: Request, new: NewTransfer) -> Response {
  database.write(request, operator, (state, tx) => {
    transfer = Transfer { member: new.member, direction: new.direction, kobo: new.kobo }
    if state.transfers.get(new.reference) is some(earlier) {
      if earlier != transfer {
        fail error.conflict("That reference is for a different transfer.", code: "reference_used")
      }

      tx.rollback()  // This leaves an idempotency key unused, so that a repeat takes no memory.
      return http.json_of(200, new)
    }

    if tx.members.get(new.member) is none {
      fail error.new(404, "There's no such member.", code: "unknown_member")
    }

    apply(edit state, transfer)
    state.transfers.insert(new.reference, transfer)
    http.json_of(201, new)
  })
}

fn apply(edit state: State, transfer: Transfer) {
  var account = state.account(transfer.member)
  match transfer.direction {
    :deposit => account.deposited += transfer.kobo
    :payout => {
      account.check_covers(transfer.kobo)
      account.paid_out += transfer.kobo
    }
  }

  state.accounts.put(transfer.member, account)
}

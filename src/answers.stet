// Answers come back in fragments: any few at a time, in any order, and perhaps more than once.
import json { Json }
import server/http { Request, Response, SignedIn }
import server/saved_state { Tx }
import server/verbs { Verbs }
import ./state { State, database }
import ./task { Answer, AnswerText }

pub fn add_routes(edit router: http.Router<Text>) {
  // A phone that loses its signal just after sending has still returned its work.
  options = http.Options { max_body: 3_000_000, slow: :finish }
  router.with(options, group => group.write("POST /answers", receive))
}

// The text is checked for each answer, so that a bad one doesn't cost the worker the rest.
data Returned { task: Text, answer: Text }
type ReturnedList = List<Returned> where it.size <= 1_000
data Fragment is Json { answers: ReturnedList }

type Outcome = paid | already_paid | not_held | invalid

// There's an outcome for each answer, in the order that they were sent.
data Receipt is Json { outcomes: List<Outcome>, balance_kobo: Int }

fn receive(caller: SignedIn<Text>, request: Request, fragment: Fragment) -> Response {
  database.write(request, caller, (state, tx) => {
    tx.allow_when_full()  // A deadline doesn't wait for the operator to free some space.
    var outcomes = List<Outcome>()
    spec start = state
    for returned in fragment.answers {
      // A task that this fragment has changed is answered, so it won't be changed again.
      invariant every id: Text {
        state.tasks.row(id) == start.tasks.row(id)
          or state.tasks.row(id)?.status is some(:answered(_))
      }

      outcomes.push(settle(edit state, tx, returned.task, returned.answer))
    }

    http.json_of(200, Receipt { outcomes, balance_kobo: state.account(tx.user_id).balance() })
  })
}

// Saves an answer and pays for it, in one change. It doesn't look at the clock, since a task stays
// held until after its deadline.
fn settle(edit state: State, tx: Tx, id: Str, sent: Str) -> Outcome {
  spec was = (old state).tasks.row(id)
  spec is_theirs = was?.status is some(:held(their_hold)) and their_hold.worker == tx.user_id
  claim (result is :paid) == (is_theirs and not sent.is_blank() and sent.size <= 2_000)
  claim if result is :paid {
    state.account(tx.user_id).earned == (old state).account(tx.user_id).earned + (was?.pay else 0)
      and state.tasks.row(id)?.status is some(:answered(saved))
      and saved.text == sent
  } else {
    identical(state, old state)
  }

  var task = state.tasks.get(id) else return :not_held
  if task.status is :answered(first) and first.worker == tx.user_id { return :already_paid }
  :held(hold) = task.status else return :not_held
  if hold.worker != tx.user_id { return :not_held }
  text = AnswerText.of(sent) else return :invalid

  var account = state.account(tx.user_id)
  account.earned += task.pay
  state.accounts.put(tx.user_id, account)
  task.status = :answered(Answer { worker: tx.user_id, pack: hold.pack, text, at: tx.now })
  state.tasks.put(id, task)
  :paid
}

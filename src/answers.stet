// Answers come back in fragments: any few at a time, in any order, and perhaps more than once.
import json { Json }
import server/http { Request, Response, SignedIn }
import server/saved_state { Tx }
import server/verbs { Verbs }
import ./idempotency
import ./state { State, database }
import ./task { Answer, AnswerText, Choices, Task }

pub fn add_routes(edit router: http.Router<Text>) {
  // A phone that loses its signal just after sending has still returned its work.
  options = http.Options { max_body: 3_000_000, slow: :finish }
  router.with(options, group => group.write("POST /answers", receive))
}

// Each answer is read and checked by itself, so that a bad one doesn't cost the worker the rest.
data Sent { task: Text, answer: json.RawJson? }
type SentList = List<Sent> where it.size <= 1_000
data Fragment is Json { answers: SentList }

data Returned { task: Text, answer: Text }

// An answer that's missing or isn't a string counts as blank. Half an emoji becomes U+FFFD.
fn Sent.decoded(self) -> Returned {
  text = @answer.map(raw => raw.decode<Text>() catch _ { "" })
  Returned { task: @task, answer: text else "" }
}

type Outcome = paid | already_paid | not_held | invalid

// There's an outcome for each answer, in the order that they were sent.
data Receipt is Json { outcomes: List<Outcome>, balance_kobo: Int }

fn receive(caller: SignedIn<Text>, request: Request, fragment: Fragment) -> Response {
  claim before settle_all(_, _, answers) { answers == fragment.answers.map(sent => sent.decoded()) }

  returned = fragment.answers.map(sent => sent.decoded())
  database.write(request, idempotency.without_key(caller), (state, tx) => {
    claim settle_all called
    claim succeeds and result.status == 200  // A refusal would undo the payments.

    tx.allow_when_full()  // A deadline doesn't wait for the operator to free some space.
    outcomes = settle_all(edit state, tx, returned)
    http.json_of(200, Receipt { outcomes, balance_kobo: state.account(tx.user_id).balance() })
  })
}

// Whether the worker holds this task, and their answer is one that it can take.
spec fn is_owed(state: State, worker: Str, returned: Returned) -> Bool {
  state.tasks.row(returned.task) is some(task)
    and task.status is :held(hold)
    and hold.worker == worker
    and is_valid(returned.answer, task.choices)
}

spec fn is_valid(answer: Str, choices: Choices?) -> Bool {
  not answer.is_blank()
    and answer.size <= 2_000
    and if choices is some(listed) {
      any choice in listed { choice == answer }
    }
}

spec fn pay_for(state: State, returned: Returned) -> Int {
  state.tasks.row(returned.task)?.pay else 0
}

spec fn saved_answer(state: State, id: Str) -> Answer? {
  if state.tasks.row(id)?.status is some(:answered(answer)) { answer } else { none }
}

fn settle_all(edit state: State, tx: Tx, answers: [Returned]) -> List<Outcome> fails nothing {
  spec start = old state
  spec worker = tx.user_id
  claim result.size == answers.size

  // No work is lost, whatever else is in its fragment.
  claim every returned in answers {
    if is_owed(start, worker, returned) { saved_answer(state, returned.task)?.worker == worker }
  }

  // The first good answer to each task is the one that's paid, and the one that's saved.
  claim every i in 0..answers.size {
    (result[i] is :paid) == is_first_owed(start, worker, answers, i)
  }

  claim every i in 0..answers.size {
    if result[i] is :paid {
      saved_answer(state, answers[i].task)?.text == answers[i].answer
    }
  }

  claim state.account(worker).earned
    == start.account(worker).earned + total_owed(start, worker, answers, answers.size)

  var outcomes = List<Outcome>()
  for done, returned in answers {
    // A task that this fragment has changed is answered, so it won't be changed again.
    invariant every id: Text {
      if any i in 0..done { answers[i].task == id and is_owed(start, worker, answers[i]) } {
        saved_answer(state, id)?.worker == worker
      } else {
        state.tasks.row(id) == start.tasks.row(id)
      }
    }

    invariant outcomes.size == done and state.tasks.size() == start.tasks.size()
    invariant every i in 0..done {
      (outcomes[i] is :paid) == is_first_owed(start, worker, answers, i)
    }

    invariant every i in 0..done {
      if outcomes[i] is :paid {
        saved_answer(state, answers[i].task)?.text == answers[i].answer
      }
    }

    invariant state.account(worker).earned
      == start.account(worker).earned + total_owed(start, worker, answers, done)

    outcomes.push(settle(edit state, tx, returned.task, returned.answer))
  }

  outcomes
}

spec fn is_first_owed(state: State, worker: Str, answers: [Returned], at: Int) -> Bool {
  0 <= at < answers.size and is_owed(state, worker, answers[at]) and not any i in 0..at {
    answers[i].task == answers[at].task and is_owed(state, worker, answers[i])
  }
}

spec fn total_owed(state: State, worker: Str, answers: [Returned], count: Int) -> Int {
  range_list(0, count).sum(at => if is_first_owed(state, worker, answers, at) {
    pay_for(state, answers[at])
  } else {
    0
  })
}

// Saves an answer and pays for it, in one change. It doesn't look at the clock, since a task stays
// held until after its deadline.
fn settle(edit state: State, tx: Tx, id: Str, sent: Str) -> Outcome {
  spec was = (old state).tasks.row(id)
  spec is_theirs = was?.status is some(:held(their_hold)) and their_hold.worker == tx.user_id
  claim (result is :paid) == (is_theirs and is_valid(sent, was?.choices))
  claim if result is :paid {
    state.account(tx.user_id).earned == (old state).account(tx.user_id).earned + (was?.pay else 0)
      and state.tasks.row(id)?.status is some(:answered(saved))
      and saved.text == sent
  } else {
    identical(state, old state)
  }

  task = state.tasks.get(id) else return :not_held
  if task.status is :answered(first) and first.worker == tx.user_id { return :already_paid }
  :held(hold) = task.status else return :not_held
  if hold.worker != tx.user_id { return :not_held }
  text = AnswerText.of(sent) else return :invalid
  if not task.accepts(text) { return :invalid }

  var account = state.account(tx.user_id)
  account.earned += task.pay
  state.accounts.put(tx.user_id, account)
  answer = Answer { worker: tx.user_id, pack: hold.pack, text, at: tx.now }
  state.update_task(id, Task { ..task, status: :answered(answer), next_pay: none })
  :paid
}

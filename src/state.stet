// The stored data. Each change is synced to disk before its response is sent.
part invariants

import error
import json
import settings
import server/attachments
import server/saved_state { Tx }
import server/store
import ./bars
import ./offer { Candidate, Offer }
import ./policy { Policy }
import ./sizing { TaskLimit }
import ./task { Choices, Hold, Startup, Status, Task, TaskIndexes }
import ./units { Kobo, Pay }

// A member's money. Any member may work, and one who has a deposit may request work too.
pub data Account {
  deposited: Kobo = 0,
  earned: Kobo = 0,
  committed: Kobo = 0,  // the pay of their own tasks, whether it's set aside or already paid
  paid_out: Kobo = 0,
}

pub fn Account.balance(self) -> Int { @deposited + @earned - @committed - @paid_out }

pub fn Account.check_covers(self, kobo: Int) {
  if kobo > @balance() {
    fail error.new(402, "The balance doesn't cover that.", code: "low_balance")
  }
}

pub const operator_role = 1

pub type Direction = deposit | payout
pub type Amount = Int where 1 <= it <= 1_000_000_000_000
pub data Transfer { member: Text, direction: Direction, kobo: Amount }

fn Transfer.kobo_if(self, direction: Direction) -> Kobo {
  if @direction == direction { @kobo } else { 0 }
}

// Tasks that were posted together. `pay` is what those that are waiting are offered at.
pub data Job {
  title: Text,
  pay: Pay,
  is_canceled: Bool = false,
  choices: Choices? = none,
  checks_dropped: Bool = false,
}

// An offer that a worker was given. It never changes, and its tasks say how far the work has got.
pub data Pack { offer: Offer, deadline: Moment, task_limit: TaskLimit }

pub data PackIndexes { data_cost: store.Index<Text> }  // by worker

pub PackIndexes is store.Indexes<(Text, Text), Pack> {
  fn add_keys(edit self, key: (Text, Text), pack: Pack) {
    claim every worker: Text {
      @data_cost.has(worker) == ((old @data_cost).has(worker) or worker == key.0)
    }

    @data_cost.add_amount(key.0, pack.offer.data_cost)
  }
}

pub data State {
  accounts: store.Table<Text, Account> = store.Table(),                // by member
  transfers: store.Table<Text, Transfer> = store.Table(),              // by reference
  files: store.Table<(Text, Text), attachments.File> = store.Table(),  // by requester and hash
  jobs: store.Table<(Text, Text), Job> = store.Table(),                // by requester and id
  tasks: store.Table<Text, Task, store.InMemory, TaskIndexes> = store.Table(),
  // by worker and id
  packs: store.Table<(Text, Text), Pack, store.InMemory, PackIndexes> = store.Table(),
}

pub State is store.Tables

pub const database = saved_state.Database<State>.new()

// A member has no row until their money first moves.
pub fn State.account(self, member: Str) -> Account { @accounts.get(member) else Account {} }

pub fn State.count_unanswered(self, requester: Str) -> Int {
  @tasks.count_by(it => it.unanswered, requester)
}

// For an id that came from the store, and not from a caller.
pub fn State.task(self, id: Str) -> Task { @tasks.get(id) else panic("tasks are never removed") }

pub fn State.candidate(self, id: Str) -> Candidate? { @tasks.get(id)?.candidate(id) }

pub fn State.redone_as(self, id: Str) -> Text? { @tasks.find(it => it.copy_of, id)?.0 }

// Saves a task, and moves its requester's balance by the change in what's set aside for it.
pub fn State.update_task(edit self, id: Str, take task: Task) {
  set_aside = @tasks.read(id, was => was.committed()) else panic("tasks are never removed")
  change = task.committed() - set_aside
  if change != 0 {
    var account = @account(task.requester)
    account.committed += change
    @accounts.put(task.requester, account)
  }

  @tasks.put(id, task)
}

// Cancels a task, and gives its pay back to the requester.
pub fn State.refund(edit self, id: Str) {
  task = @task(id)
  if task.status is :answered(_) | :canceled { panic("only unspent pay is refunded") }
  @update_task(id, Task { ..task, status: :canceled, next_pay: none })
}

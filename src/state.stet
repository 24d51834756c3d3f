// The stored data. Each change is synced to disk before its response is sent.
import error
import server/attachments
import server/saved_state { Tx }
import server/store
import ./offer { Offer }
import ./sizing { TaskLimit }
import ./task { Hold, Status, Task, TaskIndexes }
import ./units { Kobo, Pay }

// A member's money. Any member may work, and one who has a deposit may request work too.
pub data Account {
  deposited: Kobo = 0,
  earned: Kobo = 0,
  committed: Kobo = 0,  // the pay of their own tasks, whether it's set aside or already paid
  paid_out: Kobo = 0,
}

pub fn Account.balance(self) -> Int { @deposited + @earned - @committed - @paid_out }

pub fn Account.check_covers(self, kobo: Int) {
  if kobo > @balance() {
    fail error.new(402, "The balance doesn't cover that.", code: "low_balance")
  }
}

pub const operator_role = 1

pub type Direction = deposit | payout
pub type Amount = Int where 1 <= it <= 1_000_000_000_000
pub data Transfer { member: Text, direction: Direction, kobo: Amount }

fn Transfer.kobo_if(self, direction: Direction) -> Kobo {
  if @direction == direction { @kobo } else { 0 }
}

// Tasks that were posted together, each for the same pay.
pub data Job { title: Text, pay: Pay, is_canceled: Bool = false }

// An offer that a worker was given. It never changes, and its tasks say how far the work has got.
pub data Pack { offer: Offer, deadline: Moment, task_limit: TaskLimit }

pub data PackIndexes { data_cost: store.Index<Text> }  // by worker

pub PackIndexes is store.Indexes<(Text, Text), Pack> {
  fn add_keys(edit self, key: (Text, Text), pack: Pack) {
    @data_cost.add_amount(key.0, pack.offer.data_cost)
  }
}

pub data State {
  accounts: store.Table<Text, Account> = store.Table(),                // by member
  transfers: store.Table<Text, Transfer> = store.Table(),              // by reference
  files: store.Table<(Text, Text), attachments.File> = store.Table(),  // by requester and hash
  jobs: store.Table<(Text, Text), Job> = store.Table(),                // by requester and id
  tasks: store.Table<Text, Task, store.InMemory, TaskIndexes> = store.Table(),
  // by worker and id
  packs: store.Table<(Text, Text), Pack, store.InMemory, PackIndexes> = store.Table(),
}

pub State is store.Tables

pub const database = saved_state.Database<State>.new()

pub State is saved_state.Stored {
  keeps_members = true
  keeps_files = true

  // This runs after every change. If a rule is broken, nothing is saved.
  fn rules(before: State, after: State, edit tx: Tx) {
    // A new table won't compile until it's listed here.
    State { accounts, transfers, files, jobs, tasks, packs } = after

    is_solvent = accounts.all_changes(
      before.accounts,
      (_, _, row) => row is some(account) and account.balance() >= 0,
    )
    tx.guard_rule("nobody spends more than they have", is_solvent)

    by_operator = transfers.all_changes(
      before.transfers,
      (_, was, _) => was is none and tx.role >= operator_role,
    )
    tx.guard_rule("only the operator adds a transfer, and it's final", by_operator)

    transfers_add_up = transfers.totals_match(
      before.transfers,
      it => it.member,
      it => it.kobo_if(:deposit),
      accounts,
      before.accounts,
      it => it.deposited,
    )
      and transfers.totals_match(
        before.transfers,
        it => it.member,
        it => it.kobo_if(:payout),
        accounts,
        before.accounts,
        it => it.paid_out,
      )
    tx.guard_rule("deposits and payouts match the transfers", transfers_add_up)

    files_stay =
      files.all_changes(before.files, ((owner, _), was, _) => was is none and owner == tx.user_id)
    tx.guard_rule("only its owner adds a file, and it never changes", files_stay)

    own_jobs =
      jobs.all_changes(before.jobs, ((owner, _), _, job) => job is not none and owner == tx.user_id)
    tx.guard_rule("only its requester changes a job, and it's never removed", own_jobs)

    is_funded = tasks.totals_match(
      before.tasks,
      it => it.requester,
      it => if it.status is :canceled { 0 } else { it.pay },
      accounts,
      before.accounts,
      it => it.committed,
    )
    tx.guard_rule("each task's pay is set aside by its requester", is_funded)

    packs_stay =
      packs.all_changes(before.packs, ((worker, _), was, _) => was is none and worker == tx.user_id)
    tx.guard_rule("only its worker takes a pack, and it never changes", packs_stay)

    by_holder = tasks.all_changes(
      before.tasks,
      (_, was, task) => match (was?.status, task?.status) {
        (some(:answered(_)), _) => task == was
        (some(:held(hold)), some(:answered(answer))) =>
          hold.worker == tx.user_id and answer.worker == hold.worker and answer.pack == hold.pack
        (_, status) => status is not some(:answered(_))
      },
    )
    tx.guard_rule("only its holder answers a task, and the answer is final", by_holder)

    is_paid = tasks.totals_match(
      before.tasks,
      it => it.answer()?.worker else "",
      it => if it.status is :answered(_) { it.pay } else { 0 },
      accounts,
      before.accounts,
      it => it.earned,
    )
    tx.guard_rule("a worker has earned the pay of each task that they answered", is_paid)

    same_work = tasks.all_changes(before.tasks, (_, was, row) => {
      task = row else return false
      if was is some(earlier) {
        task == Task { ..earlier, status: task.status }
      } else {
        task.requester == tx.user_id
      }
    })

    tx.guard_rule("a task and its pay stay as its requester posted them", same_work)

    holds_last = tasks.all_changes(before.tasks, (_, was, task) => {
      some(:held(hold)) = was?.status else return true
      task == was or task?.status is some(:answered(_)) or tx.now > hold.deadline
    })

    tx.guard_rule("a task isn't taken from its worker before the deadline", holds_last)

    is_handed_out = packs.all_changes(before.packs, ((worker, id), was, row) => {
      (none, some(pack)) = (was, row) else return true
      held = Status.held(Hold { worker, pack: id, deadline: pack.deadline })
      pack.offer.task_ids.all(task_id => tasks.get(task_id)?.status == held)
    })

    tx.guard_rule("a new pack's tasks are held for its worker until its deadline", is_handed_out)
  }
}

// A member has no row until their money first moves.
pub fn State.account(self, member: Str) -> Account { @accounts.get(member) else Account {} }

// For an id that came from the store, and not from a caller.
pub fn State.task(self, id: Str) -> Task { @tasks.get(id) else panic("tasks are never removed") }

// Cancels a task, and gives its pay back to the requester.
pub fn State.refund(edit self, id: Str) {
  var task = @task(id)
  if task.status is :answered(_) | :canceled { panic("only unspent pay is refunded") }
  var account = @account(task.requester)
  account.committed -= task.pay
  @accounts.put(task.requester, account)
  task.status = :canceled
  @tasks.put(id, task)
}

// The rules that every change to the stored data follows. Each is proved for every route and job,
// including any that's added later, and is checked again before a change is saved.
part of state

pub State is saved_state.Stored {
  keeps_members = true
  keeps_files = true

  fn rules(before: State, after: State, edit tx: Tx) {
    // A new table won't compile until it's listed here, so give it a rule.
    State { accounts: _, transfers: _, files: _, jobs: _, tasks: _, packs: _ } = after

    kept_transfers = tx.keeps_rule(
      "only the operator adds a transfer, and it's final",
      transfers_are_final(before, after, tx),
    )
    proved require kept_transfers

    kept_files = tx.keeps_rule(
      "only its owner stores a file, and its bytes never change",
      files_keep_their_bytes(before, after, tx),
    )
    proved require kept_files

    kept_jobs = tx.keeps_rule(
      "only its requester changes a job, and it's never removed",
      jobs_are_own(before, after, tx),
    )
    proved require kept_jobs

    kept_packs = tx.keeps_rule(
      "only its worker takes a pack, and it never changes",
      packs_are_final(before, after, tx),
    )
    proved require kept_packs

    kept_answers = tx.keeps_rule(
      "only its holder answers a task, and the answer is final",
      answers_are_final(before, after, tx),
    )
    proved require kept_answers

    kept_choices = tx.keeps_rule(
      "an answer is one of its task's choices, if it has any",
      answers_are_choices(before, after),
    )
    proved require kept_choices

    kept_tasks = tx.keeps_rule(
      "a task stays as its requester posted it, but for its pay",
      tasks_are_as_posted(before, after, tx),
    )
    proved require kept_tasks

    kept_promises = tx.keeps_rule(
      "a task that's held, answered or canceled keeps its pay",
      only_waiting_pay_changes(before, after),
    )
    proved require kept_promises

    kept_prices = tx.keeps_rule(
      "only its requester changes a task's pay, and only to its job's",
      pay_follows_jobs(before, after, tx),
    )
    proved require kept_prices

    kept_cancels = tx.keeps_rule(
      "a task is canceled only with its job, and for good",
      cancels_follow_jobs(before, after),
    )
    proved require kept_cancels

    kept_drops = tx.keeps_rule(
      "a check is dropped only if its job's are, and for good",
      drops_follow_jobs(before, after),
    )
    proved require kept_drops

    kept_sizes = tx.keeps_rule(
      "a task's files are its requester's uploads, at their real sizes",
      new_tasks_have_real_files(before, after),
    )
    proved require kept_sizes

    kept_depositors = tx.keeps_rule(
      "only a member with a deposit adds a task",
      posters_have_deposits(before, after),
    )
    proved require kept_depositors

    kept_quota = tx.keeps_rule(
      "a new task doesn't take its requester past the quota",
      new_tasks_are_within_quota(before, after, tx),
    )
    proved require kept_quota

    kept_holds = tx.keeps_rule(
      "a hold lasts five minutes past its deadline, and through the service's first hour",
      holds_last(before, after, tx),
    )
    proved require kept_holds

    kept_limits = tx.keeps_rule(
      "a pack that's over its limit has at most 25 tasks",
      packs_stay_near_their_limits(before, after),
    )
    proved require kept_limits

    kept_new_packs = tx.keeps_rule(
      "a new pack's tasks are held for its worker until its deadline",
      new_packs_hold_their_tasks(before, after),
    )
    proved require kept_new_packs

    kept_policy = tx.keeps_rule(
      "a new pack has the operator's margin and time",
      new_packs_follow_policy(before, after, tx),
    )
    proved require kept_policy

    kept_sums = tx.keeps_rule(
      "a new pack's pay and bytes add up from its stored tasks",
      new_packs_add_up(before, after),
    )
    proved require kept_sums

    kept_new_holds = tx.keeps_rule(
      "only a waiting task becomes held, and only by a new pack that lists it",
      new_holds_are_in_new_packs(before, after),
    )
    proved require kept_new_holds

    kept_one_pack =
      tx.keeps_rule("a worker holds one pack at a time", one_pack_at_a_time(before, after))
    proved require kept_one_pack

    kept_apart = tx.keeps_rule("nobody holds their own task", nobody_holds_own_task(before, after))
    proved require kept_apart

    kept_bars = tx.keeps_rule(
      "nobody is given a task while its requester bars them",
      new_holds_respect_bars(before, after),
    )
    proved require kept_bars

    kept_balances =
      tx.keeps_rule("nobody spends more than they have", nobody_is_overdrawn(before, after))
    proved require kept_balances

    kept_deposits =
      tx.keeps_rule("deposits and payouts match the transfers", transfers_add_up(before, after))
    proved require kept_deposits

    kept_funds = tx.keeps_rule(
      "each task's pay is set aside by its requester",
      tasks_are_funded(before, after),
    )
    proved require kept_funds

    kept_earnings = tx.keeps_rule(
      "a worker has earned the pay of each task that they answered",
      answers_are_paid(before, after),
    )
    proved require kept_earnings
  }
}

fn transfers_are_final(before: State, after: State, tx: Tx) -> Bool {
  after.transfers.all_changes(
    before.transfers,
    (_, was, _) => was is none and tx.role >= operator_role,
  )
}

// A damaged file is repaired by storing another copy in its place.
fn files_keep_their_bytes(before: State, after: State, tx: Tx) -> Bool {
  after.files.all_changes(before.files, ((owner, _), was, row) => {
    file = row else return false
    earlier = was else return owner == tx.user_id
    owner == tx.user_id and file.sha256 == earlier.sha256 and file.blob.size == earlier.blob.size
  })
}

fn jobs_are_own(before: State, after: State, tx: Tx) -> Bool {
  after.jobs.all_changes(
    before.jobs,
    ((owner, _), _, job) => job is not none and owner == tx.user_id,
  )
}

fn packs_are_final(before: State, after: State, tx: Tx) -> Bool {
  after.packs.all_changes(before.packs, ((owner, _), was, _) => was is none and owner == tx.user_id)
}

fn answers_are_final(before: State, after: State, tx: Tx) -> Bool {
  after.tasks.all_changes(before.tasks, (_, was, task) => match (was?.status, task?.status) {
    (some(:answered(_)), status) => status == was?.status
    (some(:held(hold)), some(:answered(answer))) =>
      hold.worker == tx.user_id and answer.worker == hold.worker and answer.pack == hold.pack
    (_, status) => status is not some(:answered(_))
  })
}

fn answers_are_choices(before: State, after: State) -> Bool {
  after.tasks.all_changes(before.tasks, (_, was, task) => {
    if was?.status is some(:answered(_)) { return true }
    (some(:answered(answer)), some(choices)) = (task?.status, task?.choices) else return true
    choices.any(choice => choice == answer.text)
  })
}

fn tasks_are_as_posted(before: State, after: State, tx: Tx) -> Bool {
  after.tasks.all_changes(before.tasks, (_, was, row) => {
    task = row else return false
    earlier = was else return task.requester == tx.user_id
    task == Task {
      ..earlier,
      status: task.status,
      is_dropped: task.is_dropped,
      pay: task.pay,
      next_pay: task.next_pay,
    }
  })
}

fn only_waiting_pay_changes(before: State, after: State) -> Bool {
  after.tasks.all_changes(before.tasks, (_, was, row) => {
    (some(earlier), some(task)) = (was, row) else return true
    task.pay == earlier.pay or task.status is :waiting
  })
}

// A held task's next pay counts as its pay here, so anyone may bring it back at that. It's dropped
// once the task can't be offered again.
fn pay_follows_jobs(before: State, after: State, tx: Tx) -> Bool {
  after.tasks.all_changes(before.tasks, (_, was, row) => {
    (some(earlier), some(task)) = (was, row) else return true
    asking = task.next_pay else task.pay
    if asking == (earlier.next_pay else earlier.pay) { return true }
    if task.status is :answered(_) | :canceled { return true }
    job = after.jobs.get((task.requester, task.job)) else return false
    task.requester == tx.user_id
      and (asking == job.pay
        or (job.is_canceled and task.status is :held(_) and task.next_pay is none))
  })
}

fn cancels_follow_jobs(before: State, after: State) -> Bool {
  after.tasks.all_changes(before.tasks, (_, was, row) => {
    if was?.status is some(:canceled) { return row?.status is some(:canceled) }
    task = row else return true
    task.status is not :canceled or after.jobs.get((task.requester, task.job))?.is_canceled == true
  })
}

fn drops_follow_jobs(before: State, after: State) -> Bool {
  after.tasks.all_changes(before.tasks, (_, was, row) => {
    task = row else return true
    if was?.is_dropped == true { return task.is_dropped }
    not task.is_dropped or after.jobs.get((task.requester, task.job))?.checks_dropped == true
  })
}

// Neither a task's files nor an upload's bytes can change later.
fn new_tasks_have_real_files(before: State, after: State) -> Bool {
  after.tasks.all_changes(before.tasks, (_, was, row) => {
    (none, some(task)) = (was, row) else return true
    task.files.all(
      file => after.files.get((task.requester, file.sha256)) is some(upload)
        and upload.blob.size == file.bytes
    )
  })
}

fn posters_have_deposits(before: State, after: State) -> Bool {
  after.tasks.all_new_values(
    before.tasks,
    task => task.requester,
    member => after.account(member).deposited > 0,
  )
}

// By the other rules, a member adds only their own tasks, none is removed and an answer is final.
// Tasks that are already stored carry on, whatever the quota.
fn new_tasks_are_within_quota(before: State, after: State, tx: Tx) -> Bool {
  after.tasks.size() == before.tasks.size()
    or after.count_unanswered(tx.user_id) <= settings.Given<Policy>.get().task_quota
}

// README.md promises five minutes and an hour. This doesn't use task.stet's figures, so shortening
// one of those would break it.
fn holds_last(before: State, after: State, tx: Tx) -> Bool {
  after.tasks.all_changes(before.tasks, (_, was, task) => {
    some(:held(hold)) = was?.status else return true
    has_lapsed = tx.now >= hold.deadline + 5m and tx.now >= settings.Given<Startup>.get().at + 1h
    task?.status == was?.status or task?.status is some(:answered(_)) or has_lapsed
  })
}

fn packs_stay_near_their_limits(before: State, after: State) -> Bool {
  after.packs.all_changes(before.packs, (_, _, row) => {
    pack = row else return true
    pack.offer.task_ids.size <= max(pack.task_limit, 25)
  })
}

fn new_packs_hold_their_tasks(before: State, after: State) -> Bool {
  after.packs.all_changes(before.packs, ((worker, id), was, row) => {
    (none, some(pack)) = (was, row) else return true
    held = Status.held(Hold { worker, pack: id, deadline: pack.deadline })
    pack.offer.task_ids.all(task_id => after.tasks.get(task_id)?.status == held)
  })
}

fn new_packs_follow_policy(before: State, after: State, tx: Tx) -> Bool {
  after.packs.all_changes(before.packs, (_, was, row) => {
    (none, some(pack)) = (was, row) else return true
    policy = settings.Given<Policy>.get()
    pack.offer.pay - pack.offer.data_cost >= policy.margin
      and pack.deadline == tx.now + policy.time_allowed
  })
}

fn new_packs_add_up(before: State, after: State) -> Bool {
  after.packs.all_changes(before.packs, (_, _, row) => {
    pack = row else return true
    before.adds_up(pack.offer)
  })
}

// The figures of 1,000 are README.md's allowances for the pack's headers and for each file's.
fn State.adds_up(self, made: Offer) -> Bool {
  text = made.task_ids.sum(id => @listed_bytes(id) else 0)
  made.pay == made.task_ids.sum(id => @tasks.get(id)?.pay else 0)
    and made.download_bytes == 1_000 + text + made.downloads.sum(file => file.bytes + 1_000)
}

// The room that a task takes in a pack's response, with its comma.
pub fn State.listed_bytes(self, id: Str) -> Int? {
  json.encode((try @tasks.get(id)).listing(id)).size + 1
}

fn new_holds_are_in_new_packs(before: State, after: State) -> Bool {
  after.tasks.all_changes(before.tasks, (id, was, task) => {
    some(:held(hold)) = task?.status else return true
    if task?.status == was?.status { return true }
    pack = after.packs.get((hold.worker, hold.pack)) else return false
    was?.status is some(:waiting)
      and not before.packs.has((hold.worker, hold.pack))
      and pack.offer.task_ids.has(id)
  })
}

// Only a new pack adds to what a worker holds, so no other change can break this.
fn one_pack_at_a_time(before: State, after: State) -> Bool {
  after.packs.all_changes(before.packs, ((worker, id), _, _) => {
    held = after.tasks.all_with_key(it => it.holder, worker).keys()
    held.all(task_id => after.tasks.get(task_id) is some(task) and task.is_held_in(id))
  })
}

fn nobody_holds_own_task(before: State, after: State) -> Bool {
  after.tasks.all_changes(before.tasks, (_, was, task) => {
    some(:held(hold)) = task?.status else return true
    task?.status == was?.status or task?.requester != hold.worker
  })
}

fn new_holds_respect_bars(before: State, after: State) -> Bool {
  after.tasks.all_changes(before.tasks, (_, was, row) => {
    (some(task), some(:held(hold))) = (was, row?.status) else return true
    task.status == :held(hold) or not bars.is_barred(before, task.requester, hold.worker)
  })
}

// Every balance starts at 0. A proof starts from any rows at all, so this allows for an old debt.
fn nobody_is_overdrawn(before: State, after: State) -> Bool {
  after.accounts.all_changes(before.accounts, (_, was, account) => {
    is_in_debt(was) or not is_in_debt(account)
  })
}

fn is_in_debt(row: Account?) -> Bool {
  account = row else return false
  i128(account.committed) + account.paid_out > i128(account.deposited) + account.earned
}

fn transfers_add_up(before: State, after: State) -> Bool {
  deposits = after.transfers.totals_match(
    before.transfers,
    key: transfer => transfer.member,
    amount: transfer => transfer.kobo_if(:deposit),
    totals: after.accounts,
    totals_before: before.accounts,
    total: account => account.deposited,
  )
  payouts = after.transfers.totals_match(
    before.transfers,
    key: transfer => transfer.member,
    amount: transfer => transfer.kobo_if(:payout),
    totals: after.accounts,
    totals_before: before.accounts,
    total: account => account.paid_out,
  )
  deposits and payouts
}

fn tasks_are_funded(before: State, after: State) -> Bool {
  after.tasks.totals_match(
    before.tasks,
    key: task => task.requester,
    amount: task => if task.status is :canceled { 0 } else { max(task.pay, task.next_pay else 0) },
    totals: after.accounts,
    totals_before: before.accounts,
    total: account => account.committed,
  )
}

fn answers_are_paid(before: State, after: State) -> Bool {
  after.tasks.totals_match(
    before.tasks,
    key: task => task.answer()?.worker else "",
    amount: task => if task.status is :answered(_) { task.pay } else { 0 },
    totals: after.accounts,
    totals_before: before.accounts,
    total: account => account.earned,
  )
}

// These break each rule on purpose. The routes never do, so nothing else would notice if a rule
// were weakened.
import ./offer { Candidate, FileRef, Phone, Terms }
import ./task { Answer, Hold, Status }

const noon = Moment.from_seconds(1_800_000_000)

// The shop has deposited 1,000 kobo, uploaded a photo, and posted tasks for 100 kobo each.
// Amina holds one until noon, and has answered another. Bello let his pack's one task lapse.
fn sample() -> State {
  var state = State {}
  state.transfers.put("in", Transfer { member: "shop", direction: :deposit, kobo: 1_000 })
  state.accounts.put("shop", Account { deposited: 1_000 })
  state.files.put(("shop", "photo"), attachments.fake_file("photo"))
  for id in ["waiting", "held", "answered", "lapsed", "canceled"] { add_task(edit state, id) }
  state.refund("canceled")
  give(edit state, "bello", "lapsed")
  set_status(edit state, "lapsed", :waiting)
  set_status(edit state, "held", :held(Hold { worker: "amina", pack: "pack", deadline: noon }))
  answer_as(edit state, "answered", "amina", 100)
  state
}

fn set_status(edit state: State, id: Str, status: Status) {
  state.tasks.put(id, Task { ..state.task(id), status })
}

fn answer_as(edit state: State, id: Str, worker: Str, paid: Kobo) {
  set_status(edit state, id, :answered(Answer { worker, pack: "pack", text: "yes", at: noon }))
  account = state.account(worker)
  state.accounts.put(worker, Account { ..account, earned: account.earned + paid })
}

fn add_task(edit state: State, id: Str) {
  state.tasks.put(id, Task { job: "job", requester: "shop", pay: 100, prompt: "Clear?", files: [] })
  _ = state.accounts.update("shop", account => { account.committed += 100 })
}

const lenient = Policy {
  margin: 0,
  kobo_per_mb: 0,
  time_allowed: 0s,
  task_quota: 100,
  file_quota: 100,
}

// Returns the name of the first rule that a member's edit of the sample breaks.
fn broken_by(
  member: Str,
  make_edit: fn(edit State),
  now: Moment = noon,
  policy: Policy = lenient,
  started: Moment = noon - 24h,
) -> Text? {
  broken_in(sample(), member, make_edit, now, policy, started)
}

fn broken_in(
  before: State,
  member: Str,
  make_edit: fn(edit State),
  now: Moment = noon,
  policy: Policy = lenient,
  started: Moment = noon - 24h,
) -> Text? {
  var after = copy before
  var tx = saved_state.fake_tx(member, now, if member == "operator" { operator_role } else { 0 })
  make_edit(edit after)
  with settings.Given = settings.give(policy),
      settings.Given = settings.give(Startup { at: started }) {
    saved_state.run_rules(before, after, edit tx)
  }

  tx.broken_rule.map(broken => "{broken.text()}")
}

fn pay_out(edit state: State, kobo: Amount) {
  state.transfers.put("out", Transfer { member: "shop", direction: :payout, kobo })
  state.accounts.put("shop", Account { ..state.account("shop"), paid_out: kobo })
}

test "money comes and goes only by the operator's transfers" {
  expect broken_by("operator", state => pay_out(edit state, 100)) is none
  expect broken_by("operator", state => pay_out(edit state, 1_001))
    == "nobody spends more than they have"
  expect broken_by("shop", state => pay_out(edit state, 100))
    == "only the operator adds a transfer, and it's final"
  expect broken_by("operator", state => state.transfers.remove("in"))
    == "only the operator adds a transfer, and it's final"
  expect broken_by("amina", state => state.accounts.put("amina", Account { deposited: 1 }))
    == "deposits and payouts match the transfers"
}

test "a file stays as its owner uploaded it" {
  rule = "only its owner stores a file, and its bytes never change"
  expect broken_by("shop", state => state.files.remove(("shop", "photo"))) == rule
  expect broken_by("amina", state => state.files.put(("shop", "new"), attachments.fake_file()))
    == rule

  other = attachments.fake_file(each("Photo", "a photo"))
  expect broken_by("shop", state => state.files.put(("shop", "photo"), other)) == rule
}

test "a task is paid for by its requester" {
  expect broken_by("shop", state => add_task(edit state, "new")) is none
  expect broken_by("shop", state => state.accounts.put("shop", Account { deposited: 1_000 }))
    == "each task's pay is set aside by its requester"
  expect broken_by("amina", state => state.jobs.put(("shop", "job"), Job { title: "", pay: 1 }))
    == "only its requester changes a job, and it's never removed"
}

test "earnings alone don't let a member add a task" {
  broken = broken_by("amina", state => {
    state.tasks.put("new", Task { ..state.task("waiting"), requester: "amina" })
    _ = state.accounts.update("amina", account => { account.committed += 100 })
  })

  expect broken == "only a member with a deposit adds a task"
}

fn broken_with_quota(task_quota: Int, member: Str, make_edit: fn(edit State)) -> Text? {
  broken_by(member, make_edit, policy: Policy { ..lenient, task_quota })
}

test "the quota counts waiting, held and canceled tasks, and stops only new ones" {
  expect broken_with_quota(5, "shop", state => add_task(edit state, "new")) is none
  expect broken_with_quota(4, "shop", state => add_task(edit state, "new"))
    == "a new task doesn't take its requester past the quota"
  expect broken_with_quota(1, "bello", state => give(edit state, "bello", "waiting")) is none
  expect broken_with_quota(1, "amina", state => answer_as(edit state, "held", "amina", 100)) is none
}

fn broken_by_needing(file: FileRef) -> Text? {
  broken_by("shop", state => {
    add_task(edit state, "new")
    state.tasks.put("new", Task { ..state.task("new"), files: [file] })
  })
}

test "a task can't misstate a file's size, or need one that wasn't uploaded" {
  rule = "a task's files are its requester's uploads, at their real sizes"
  photo = FileRef { sha256: "photo", bytes: attachments.fake_file("photo").blob.size }
  expect broken_by_needing(photo) is none
  expect broken_by_needing(FileRef { ..photo, bytes: photo.bytes + 1 }) == rule
  expect broken_by_needing(FileRef { ..photo, sha256: "clip" }) == rule
}

const roomy = Terms { free_bytes: 9_000, allowance_bytes: 9_000, kobo_per_mb: 0, margin: 0 }

fn pack_of(tasks: [Candidate]) -> Pack {
  made = offer.make(tasks, Phone { terms: roomy, stored: Set() }) else panic("it fits")
  Pack { offer: made, deadline: noon, task_limit: 5 }
}

fn hold(edit state: State, id: Str, worker: Str, pack: Str, deadline: Moment = noon) {
  set_status(edit state, id, :held(Hold { worker, pack, deadline }))
}

// Gives a worker a pack of one task. The pack has that task's id.
fn give(edit state: State, worker: Str, id: Str, deadline: Moment = noon) {
  state.packs.put((worker, id), Pack { ..pack_of([state.task(id).candidate(id)]), deadline })
  hold(edit state, id, worker, id, deadline)
}

test "only its worker takes a pack, and they hold its tasks" {
  pack = pack_of([sample().task("waiting").candidate("waiting")])
  expect broken_by("bello", state => state.packs.put(("amina", "new"), pack))
    == "only its worker takes a pack, and it never changes"
  expect broken_by("amina", state => state.packs.put(("amina", "new"), pack))
    == "a new pack's tasks are held for its worker until its deadline"
  expect broken_by("bello", state => give(edit state, "bello", "waiting")) is none
}

test "a pack can't go over its limit to more than 25 tasks" {
  (size, task_limit, is_refused) = each((25, 5, false), (26, 5, true), (26, 26, false))
  made = pack_of(List.filled(size, sample().task("waiting").candidate("waiting")))
  broken = broken_by("bello", state => {
    give(edit state, "bello", "waiting")
    state.packs.put(("bello", "waiting"), Pack { ..made, task_limit })
  })

  expect broken
    == if is_refused { some("a pack that's over its limit has at most 25 tasks") } else { none }
}

fn broken_under(policy: Policy) -> Text? {
  broken_by("bello", state => give(edit state, "bello", "waiting"), policy: policy)
}

test "a pack follows the operator's settings, whatever terms it was planned for" {
  rule = "a new pack has the operator's margin and time"
  expect broken_under(Policy { ..lenient, margin: 100 }) is none
  expect broken_under(Policy { ..lenient, margin: 101 }) == rule
  expect broken_under(Policy { ..lenient, time_allowed: 1h }) == rule
}

test "a pack can't overstate its tasks' pay, or understate their bytes" {
  real = sample().task("waiting").candidate("waiting")
  false_one = each(
    Candidate { ..real, pay: real.pay + 1 },
    Candidate { ..real, text_bytes: real.text_bytes - 1 },
  )
  broken = broken_by("bello", state => {
    give(edit state, "bello", "waiting")
    state.packs.put(("bello", "waiting"), pack_of([false_one]))
  })

  expect broken == "a new pack's pay and bytes add up from its stored tasks"
}

test "a task is held only by a new pack that lists it" {
  rule = "only a waiting task becomes held, and only by a new pack that lists it"
  expect broken_by("bello", state => hold(edit state, "waiting", "bello", "no such pack")) == rule

  unlisted = broken_by("bello", state => {
    give(edit state, "bello", "waiting")
    hold(edit state, "lapsed", "bello", "waiting")
  })

  expect unlisted == rule
  expect broken_by("bello", state => hold(edit state, "lapsed", "bello", "lapsed")) == rule

  later = noon + 1h
  expect broken_by("bello", state => give(edit state, "bello", "held", later), later) == rule
}

test "a worker can't hold two packs, or their own task" {
  rule = "a worker holds one pack at a time"
  expect broken_by("amina", state => give(edit state, "amina", "waiting")) == rule

  both_at_once = broken_by("chidi", state => {
    for id in ["waiting", "lapsed"] { give(edit state, "chidi", id) }
  })

  expect both_at_once == rule
  expect broken_by("shop", state => give(edit state, "shop", "waiting"))
    == "nobody holds their own task"
}

// In this sample, a worker has answered some of the shop's checks wrong.
fn sample_with_failures(worker: Str, count: Size) -> State {
  var state = sample()
  for i in 0..count {
    add_task(edit state, "check {i}")
    check = Task { ..state.task("check {i}"), choices: ["yes", "no"], expected: "no" }
    state.tasks.put("check {i}", check)
    answer_as(edit state, "check {i}", worker, 100)
  }

  state
}

test "a barred worker is given no task, but may answer one that she holds" {
  expect broken_in(
    sample_with_failures("bello", 3),
    "bello",
    state => give(edit state, "bello", "waiting"),
  ) == "nobody is given a task while its requester bars them"
  expect broken_in(
    sample_with_failures("bello", 2),
    "bello",
    state => give(edit state, "bello", "waiting"),
  ) is none

  before = sample_with_failures("amina", 3)
  expect broken_in(before, "bello", state => give(edit state, "bello", "waiting")) is none
  expect broken_in(before, "amina", state => answer_as(edit state, "held", "amina", 100)) is none
}

test "an answer is paid in full, once" {
  rule = "a worker has earned the pay of each task that they answered"
  expect broken_by("amina", state => answer_as(edit state, "held", "amina", 100)) is none
  (id, paid) = each(("held", 0), ("held", 200), ("answered", 100))
  expect broken_by("amina", state => answer_as(edit state, id, "amina", paid)) == rule
}

test "only its holder answers a task, for good" {
  rule = "only its holder answers a task, and the answer is final"
  id = each("waiting", "held", "answered")
  expect broken_by("bello", state => answer_as(edit state, id, "bello", 100)) == rule
  expect broken_by("shop", state => set_status(edit state, "answered", :waiting)) == rule
}

test "an answer to a task with choices is one of them" {
  (choices, is_kept): (Choices, Bool) = each((["no", "yes"], true), (["Yes", "yes "], false))
  var before = sample()
  before.tasks.put("held", Task { ..before.task("held"), choices })
  expect broken_in(before, "amina", state => answer_as(edit state, "held", "amina", 100))
    == if is_kept {
      none
    } else {
      some("an answer is one of its task's choices, if it has any")
    }
}

// In this sample, the job's pay has changed and its tasks have yet to follow.
fn sample_paying(pay: Pay) -> State {
  var state = sample()
  state.jobs.put(("shop", "job"), Job { title: "Rice", pay })
  state
}

fn set_pay(edit state: State, id: Str, pay: Pay) {
  state.update_task(id, Task { ..state.task(id), pay })
}

test "a requester can't change the pay of a task that isn't waiting" {
  (id, pay) = (each("held", "answered", "canceled"), each(99, 101))
  expect broken_in(sample_paying(pay), "shop", state => set_pay(edit state, id, pay))
    == "a task that's held, answered or canceled keeps its pay"
}

test "only its requester changes a waiting task's pay, and only to its job's" {
  rule = "only its requester changes a task's pay, and only to its job's"
  before = sample_paying(99)
  expect broken_in(before, "shop", state => set_pay(edit state, "waiting", 99)) is none
  expect broken_in(before, "shop", state => set_pay(edit state, "waiting", 98)) == rule
  expect broken_in(before, each("amina", "operator", ""), state => {
    set_pay(edit state, "waiting", 99)
  }) == rule
}

test "a change of pay moves the balance, and can't overdraw it" {
  unfunded = broken_in(sample_paying(99), "shop", state => {
    state.tasks.put("waiting", Task { ..state.task("waiting"), pay: 99 })
  })

  expect unfunded == "each task's pay is set aside by its requester"
  expect broken_in(sample_paying(700), "shop", state => set_pay(edit state, "waiting", 700)) is none
  expect broken_in(sample_paying(701), "shop", state => set_pay(edit state, "waiting", 701))
    == "nobody spends more than they have"
}

fn set_next_pay(edit state: State, next_pay: Pay?) {
  state.update_task("held", Task { ..state.task("held"), next_pay })
}

fn bring_back(edit state: State, pay: Pay) {
  state.update_task("held", Task { ..state.task("held"), status: :waiting, pay, next_pay: none })
}

test "only its requester sets a held task's next pay, which is set aside, and it comes back at that" {
  rule = "only its requester changes a task's pay, and only to its job's"
  var before = sample_paying(150)
  expect broken_in(before, "shop", state => set_next_pay(edit state, 150)) is none
  expect broken_in(before, "shop", state => set_next_pay(edit state, 151)) == rule
  expect broken_in(before, "amina", state => set_next_pay(edit state, 150)) == rule

  unfunded = broken_in(before, "shop", state => {
    state.tasks.put("held", Task { ..state.task("held"), next_pay: 150 })
  })

  expect unfunded == "each task's pay is set aside by its requester"

  set_next_pay(edit before, 150)
  expect broken_in(before, "shop", state => set_next_pay(edit state, none)) == rule
  expect broken_in(before, "", state => bring_back(edit state, 150), noon + 5m) is none
  expect broken_in(before, "", state => bring_back(edit state, 100), noon + 5m) == rule
}

test "a task has one copy at most, which stays its copy" {
  var before = sample()
  again = Task { ..before.task("waiting"), copy_of: "answered" }
  expect not before.tasks.has_conflict("new", again)

  before.tasks.put("waiting", again)
  expect before.tasks.has_conflict("new", again)
  expect broken_in(before, "shop", state => state.tasks.put("waiting", Task {
    ..again,
    copy_of: none,
  })) == "a task stays as its requester posted it, but for its pay"
}

test "a task is canceled only with its job, and stays canceled" {
  rule = "a task is canceled only with its job, and for good"
  expect broken_by("bello", state => state.refund("waiting")) == rule

  with_its_job = broken_by("shop", state => {
    state.jobs.put(("shop", "job"), Job { title: "Rice", pay: 100, is_canceled: true })
    state.refund("waiting")
  })

  expect with_its_job is none

  revived = broken_by("bello", state => {
    set_status(edit state, "canceled", :waiting)
    _ = state.accounts.update("shop", account => { account.committed += 100 })
  })

  expect revived == rule
}

fn set_dropped(edit state: State, id: Str, is_dropped: Bool) {
  state.tasks.put(id, Task { ..state.task(id), is_dropped })
}

test "a check at any stage is dropped only if its job's are, and stays dropped" {
  rule = "a check is dropped only if its job's are, and for good"
  id = each("waiting", "held", "answered", "canceled")
  expect broken_by("amina", state => set_dropped(edit state, id, true)) == rule

  var before = sample()
  before.jobs.put(("shop", "job"), Job { title: "Rice", pay: 100, checks_dropped: true })
  expect broken_in(before, "shop", state => set_dropped(edit state, id, true)) is none
  set_dropped(edit before, id, true)
  expect broken_in(before, "shop", state => set_dropped(edit state, id, false)) == rule
}

const hold_rule =
  "a hold lasts five minutes past its deadline, and through the service's first hour"

test "a hold lasts through its deadline and five minutes' grace" {
  status = each(Status.waiting, :held(Hold { worker: "amina", pack: "pack", deadline: noon - 1h }))
  now = each(noon, noon + 5m - 1ms)
  expect broken_by("", state => set_status(edit state, "held", status), now) == hold_rule
  expect broken_by("", state => set_status(edit state, "held", :waiting), noon + 5m) is none
}

fn release_held(edit state: State) { set_status(edit state, "held", :waiting) }

fn refund_held(edit state: State) {
  state.jobs.put(("shop", "job"), Job { title: "Rice", pay: 100, is_canceled: true })
  state.refund("held")
}

test "a hold lasts through the service's first hour, even if its job is canceled" {
  started = each(noon - 50m, noon + 26h)
  (early, on_time) = (started + 1h - 1ms, started + 1h)
  expect broken_by("", release_held, early, started: started) == hold_rule
  expect broken_by("shop", refund_held, early, started: started) == hold_rule
  expect broken_by("", release_held, on_time, started: started) is none
  expect broken_by("shop", refund_held, on_time, started: started) is none
}

// A requester's side of the work: posting jobs, and following their progress.
import error
import json { Json }
import settings
import server/http { Request, Response, SignedIn }
import server/rate
import server/saved_state { Tx }
import server/verbs { Verbs }
import ./access
import ./bars
import ./headroom { Headroom }
import ./offer { FileRef }
import ./paging { Page, Wanted }
import ./policy { Policy }
import ./state { Job, State, database }
import ./task { Choice, Choices, Prompt, Stage, Task, Verdict, is_a_choice }
import ./units { FileSize, Pay, Sha256 }

pub fn add_routes(edit router: http.Router<Text>) {
  router.read("GET /jobs", list)
  router.read("GET /jobs/:id", show)
  router.read("GET /jobs/:id/tasks", list_tasks)
  router.write("POST /jobs/:id/cancel", cancel)
  router.write("POST /jobs/:id/pay", change_pay)
  router.write("POST /jobs/:id/redo", redo)
  router.write("POST /jobs/:id/drop-checks", drop_checks)
  router.with(http.Options { max_body: 8_000_000 }, group => group.write("POST /jobs", create))
}

type Title = Text where not it.is_blank() and it.size <= 200
type FileList = List<Sha256> where it.size <= 16
data NewTask { prompt: Prompt, files: FileList = [], expected: Choice? }
type TaskList = List<NewTask> where 1 <= it.size <= 1_000

// `pay_kobo` is for each task.
data NewJob is Json { title: Title, pay_kobo: Pay, choices: Choices?, tasks: TaskList }
  where tasks.all(new => is_a_choice(new.expected, choices)), "each `expected` must be a choice"

// A task that's about to be posted.
data Draft { prompt: Prompt, files: List<Text>, expected: Choice?, copy_of: Text? = none }

fn NewTask.draft(self) -> Draft {
  Draft { prompt: @prompt, files: @files.map(sha256 => Text(sha256)), expected: @expected }
}

fn create(caller: SignedIn<Text>, request: Request, new: NewJob) -> Response {
  memory = headroom.measure()
  drafts = new.tasks.map(task => task.draft())
  database.write(request, caller, (state, tx) => {
    job = Job { title: new.title, pay: new.pay_kobo, choices: new.choices }
    http.json_of(201, post(edit state, edit tx, memory, job, drafts))
  })
}

fn redo(caller: SignedIn<Text>, request: Request, id: Str) -> Response {
  memory = headroom.measure()
  database.write(request, caller, (state, tx) => {
    first = access.job(state, tx.user_id, id)
    drafts = copies(state, bars.suspects(state, tx.user_id, id))
    if drafts.is_empty() {
      fail error.conflict(
        "The job has no suspect task that's still to be redone.",
        code: "nothing_to_redo",
      )
    }

    job = Job { ..first, is_canceled: false, checks_dropped: false }
    http.json_of(201, post(edit state, edit tx, memory, job, drafts))
  })
}

// Leaves out the tasks that have been redone already.
fn copies(state: State, ids: [Text]) -> List<Draft> {
  ids.filter(id => state.redone_as(id) is none).map(id => {
    task = state.task(id)
    Draft {
      prompt: task.prompt,
      files: task.files.map(file => file.sha256),
      expected: if task.is_dropped { none } else { task.expected },
      copy_of: id,
    }
  })
}

fn post(edit state: State, edit tx: Tx, memory: Headroom, job: Job, drafts: [Draft]) -> JobView {
  access.check_has_deposit(state, tx.user_id)
  access.check_quota(state, tx.user_id, drafts.size, settings.Given<Policy>.get().task_quota)
  memory.check()
  id = tx.new_id()
  state.jobs.insert((tx.user_id, id), job)
  add_tasks(edit state, edit tx, id, job, drafts)
  view(state, tx.user_id, id, job)
}

fn add_tasks(edit state: State, edit tx: Tx, job_id: Str, job: Job, tasks: [Draft]) {
  spec requester = tx.user_id
  spec start = state
  for done, new in tasks {
    invariant state.account(requester).deposited == start.account(requester).deposited
    invariant state.tasks.rows_with(it => it.unanswered, requester).size()
      <= start.tasks.rows_with(it => it.unanswered, requester).size() + done

    add_task(edit state, edit tx, job_id, job, new)
  }
}

// Adds a task, and sets its pay aside.
fn add_task(edit state: State, edit tx: Tx, job_id: Str, job: Job, new: Draft) {
  if not is_a_choice(new.expected, job.choices) { panic("a job with a bad check is refused") }
  id = tx.new_id()
  requester = tx.user_id
  files = uploaded_files(state, requester, new.files)

  var account = state.account(requester)
  account.check_covers(job.pay)
  account.committed += job.pay
  state.accounts.put(requester, account)
  state.tasks.insert(id, Task {
    job: job_id,
    requester,
    pay: job.pay,
    prompt: new.prompt,
    files,
    choices: job.choices,
    expected: new.expected,
    copy_of: new.copy_of,
  })
}

fn uploaded_files(state: State, requester: Str, names: [Text]) -> List<FileRef> {
  claim if succeeds {
    every file in result {
      state.files.row((requester, file.sha256)) is some(upload) and upload.blob.size == file.bytes
    }
  }

  claim if succeeds { offer.has_no_repeats(result) }

  Set.of(names).keys().map(sha256 => uploaded_file(state, requester, sha256))
}

// The size comes from the upload, so a requester can't understate it.
fn uploaded_file(state: State, requester: Str, sha256: Str) -> FileRef {
  file = state.files.get((requester, sha256))
    else fail error.bad_request("Upload each file before a task names it.", code: "unknown_file")
  FileRef { sha256, bytes: FileSize.of(file.blob.size) else panic("a larger upload is refused") }
}

// Tasks that are in a pack stay there, and are refunded only if they come back unanswered.
// They won't be offered again, so a rise that was set aside for them is returned now.
fn cancel(caller: SignedIn<Text>, request: Request, id: Str) -> Response {
  database.write(request, headroom.without_key(caller), (state, tx) => {
    job = Job { ..access.job(state, tx.user_id, id), is_canceled: true }
    state.jobs.put((tx.user_id, id), job)
    spec start = state
    for task_id in state.tasks.all_with_key(it => it.job, id).keys() {
      invariant state.tasks.size() == start.tasks.size()

      task = state.task(task_id)
      if task.job != id or task.requester != tx.user_id { panic("a job lists only its own tasks") }
      if task.status is :waiting {
        state.refund(task_id)
      } else if task.next_pay is not none {
        state.update_task(task_id, Task { ..task, next_pay: none })
      }
    }

    http.json_of(200, view(state, tx.user_id, id, job))
  })
}

data NewPay is Json { pay_kobo: Pay }

// Each change writes all of the job's remaining tasks to disk again, and may cost nothing.
const changes_of_pay = rate.Rate { name: "changes of pay", n: 30, per: 1m }

fn change_pay(caller: SignedIn<Text>, request: Request, id: Str, new: NewPay) -> Response {
  rate.enforce(changes_of_pay, caller.id)
  database.write(request, headroom.without_key(caller), (state, tx) => {
    job = Job { ..access.job(state, tx.user_id, id), pay: new.pay_kobo }
    if job.is_canceled {
      fail error.conflict("The job has been canceled.", code: "job_canceled")
    }

    state.jobs.put((tx.user_id, id), job)
    reprice_tasks(edit state, tx.user_id, id, job.pay)
    http.json_of(200, view(state, tx.user_id, id, job))
  })
}

// If the balance runs out partway, the failure undoes the whole change.
fn reprice_tasks(edit state: State, requester: Str, job_id: Str, pay: Pay) {
  spec start = old state
  claim if succeeds {
    every key: Text {
      if start.tasks.row(key) is some(was) {
        state.tasks.row(key) is some(task)
          and task.status == was.status
          and if was.job == job_id and was.status is :waiting | :held(_) {
            (task.next_pay else task.pay) == pay
          } else {
            task == was
          }
      }
    }
  }

  ids = state.tasks.all_with_key(it => it.job, job_id).keys()
  for done, id in ids {
    invariant state.tasks.size() == start.tasks.size()
    invariant every key: Text {
      if ids[..done].has(key) {
        start.tasks.row(key) is some(was) and state.tasks.row(key) == was.repriced(pay)
      } else {
        state.tasks.row(key) == start.tasks.row(key)
      }
    }

    task = state.task(id)
    if task.job != job_id or task.requester != requester { panic("a job lists only its own tasks") }
    repriced = task.repriced(pay)
    if repriced == task { continue }
    state.account(requester).check_covers(repriced.committed() - task.committed())
    state.update_task(id, repriced)
  }
}

// Each check is marked too, so that an index can count those that are left.
fn drop_checks(caller: SignedIn<Text>, request: Request, id: Str) -> Response {
  database.write(request, headroom.without_key(caller), (state, tx) => {
    job = Job { ..access.job(state, tx.user_id, id), checks_dropped: true }
    state.jobs.put((tx.user_id, id), job)
    spec start = state
    for task_id in state.tasks.all_with_key(it => it.job, id).keys() {
      invariant state.tasks.size() == start.tasks.size()

      task = state.task(task_id)
      if task.job != id or task.requester != tx.user_id { panic("a job lists only its own tasks") }
      if task.expected is none or task.is_dropped { continue }
      state.tasks.put(task_id, Task { ..task, is_dropped: true })
    }

    http.json_of(200, view(state, tx.user_id, id, job))
  })
}

data JobView is Json {
  id: Text,
  title: Text,
  pay_kobo: Pay,
  choices: Choices?,
  tasks: Int,
  waiting: Int,
  held: Int,
  answered: Int,
  canceled: Int,
  is_canceled: Bool,
  checks_right: Int,
  checks_wrong: Int,
  suspect: Int,
  checks_dropped: Bool,
}

fn count(state: State, job: Str, stage: Stage) -> Int {
  state.tasks.count_by(it => it.stage, (stage.name, job))
}

fn count_checks(state: State, job: Str, verdict: Verdict) -> Int {
  state.tasks.count_by(it => it.verdict, (verdict.name, job))
}

fn view(state: State, requester: Str, id: Str, job: Job) -> JobView {
  JobView {
    id,
    title: job.title,
    pay_kobo: job.pay,
    choices: job.choices,
    tasks: state.tasks.count_by(it => it.job, id),
    waiting: count(state, id, :waiting),
    held: count(state, id, :held),
    answered: count(state, id, :answered),
    canceled: count(state, id, :canceled),
    is_canceled: job.is_canceled,
    checks_right: count_checks(state, id, :right),
    checks_wrong: count_checks(state, id, :wrong),
    suspect: bars.suspects(state, requester, id).size,
    checks_dropped: job.checks_dropped,
  }
}

fn show(caller: SignedIn<Text>, request: Request, id: Str) -> JobView {
  database.read(request, state => view(state, caller.id, id, access.job(state, caller.id, id)))
}

fn list(caller: SignedIn<Text>, request: Request, wanted: Wanted) -> Page<JobView> {
  database.read(request, state => {
    newest_first = state.jobs.all().under(caller.id).reversed()
    page = newest_first.page(
      wanted.from,
      wanted.limit,
      ((_, id), job) => view(state, caller.id, id, job),
    )
    Page { items: page.items, next: page.next }
  })
}

data TaskView is Json {
  id: Text,
  prompt: Text,
  pay_kobo: Pay,
  files: List<Text>,
  expected: Text?,
  stage: Stage,
  answer: Text?,
  answered_at: Moment?,
  suspect: Bool,
  redone_as: Text?,
}

fn task_view(state: State, id: Str, task: Task) -> TaskView {
  TaskView {
    id,
    prompt: task.prompt,
    pay_kobo: task.pay,
    files: task.files.map(file => file.sha256),
    expected: task.expected,
    stage: task.stage(),
    answer: task.answer()?.text,
    answered_at: task.answer()?.at,
    suspect: bars.is_suspect(state, task),
    redone_as: state.redone_as(id),
  }
}

// Lists a job's tasks in the order that they were posted, with the answers so far.
fn list_tasks(caller: SignedIn<Text>, request: Request, id: Str, wanted: Wanted) -> Page<TaskView> {
  database.read(request, state => {
    _ = access.job(state, caller.id, id)
    page = state.tasks
      .all_with_key(it => it.job, id)
      .page(wanted.from, wanted.limit, (task_id, task) => task_view(state, task_id, task))
    Page { items: page.items, next: page.next }
  })
}

// Posting a job, whether it's new or redoes another's suspect tasks, and setting its pay aside.
import error
import json { Json }
import settings
import server/http { Request, Response, SignedIn }
import server/saved_state { Tx }
import server/verbs { Verbs }
import ./access
import ./bars
import ./headroom { Headroom }
import ./job_views { JobView }
import ./offer { FileRef }
import ./policy { Policy }
import ./quotas
import ./state { Job, State, database }
import ./task { Choice, Choices, Prompt, Task, is_a_choice }
import ./units { FileSize, Pay, Sha256 }

pub fn add_routes(edit router: http.Router<Text>) {
  router.write("POST /jobs/:id/redo", redo)
  router.with(http.Options { max_body: 8_000_000 }, group => group.write("POST /jobs", create))
}

type Title = Text where not it.is_blank() and it.size <= 200
type FileList = List<Sha256> where it.size <= 16
data NewTask { prompt: Prompt, files: FileList = [], expected: Choice? }
type TaskList = List<NewTask> where 1 <= it.size <= 1_000

// `pay_kobo` is for each task.
data NewJob is Json { title: Title, pay_kobo: Pay, choices: Choices?, tasks: TaskList }
  where tasks.all(new => is_a_choice(new.expected, choices)), "each `expected` must be a choice"

// A task that's about to be posted.
data Draft { prompt: Prompt, files: List<Text>, expected: Choice?, copy_of: Text? = none }

fn NewTask.draft(self) -> Draft {
  Draft { prompt: @prompt, files: @files.map(sha256 => Text(sha256)), expected: @expected }
}

fn create(caller: SignedIn<Text>, request: Request, new: NewJob) -> Response {
  memory = headroom.measure()
  drafts = new.tasks.map(task => task.draft())
  database.write(request, caller, (state, tx) => {
    job = Job { title: new.title, pay: new.pay_kobo, choices: new.choices }
    http.json_of(201, post(edit state, edit tx, memory, job, drafts))
  })
}

fn redo(caller: SignedIn<Text>, request: Request, id: Str) -> Response {
  memory = headroom.measure()
  database.write(request, caller, (state, tx) => {
    first = access.job(state, tx.user_id, id)
    drafts = drafts_to_redo(state, bars.suspects(state, tx.user_id, id))
    if drafts.is_empty() {
      fail error.conflict(
        "The job has no suspect task that's still to be redone.",
        code: "nothing_to_redo",
      )
    }

    job = Job { ..first, is_canceled: false, checks_dropped: false }
    http.json_of(201, post(edit state, edit tx, memory, job, drafts))
  })
}

// Leaves out the tasks that have been redone already.
fn drafts_to_redo(state: State, ids: [Text]) -> List<Draft> {
  ids.filter(id => state.redone_as(id) is none).map(id => {
    task = state.task(id)
    Draft {
      prompt: task.prompt,
      files: task.files.map(file => file.sha256),
      expected: if task.is_dropped { none } else { task.expected },
      copy_of: id,
    }
  })
}

fn post(edit state: State, edit tx: Tx, memory: Headroom, job: Job, drafts: [Draft]) -> JobView {
  access.check_has_deposit(state, tx.user_id)
  quotas.check_tasks(state, tx.user_id, drafts.size, settings.Given<Policy>.get().task_quota)
  memory.check()
  id = tx.new_id()
  state.jobs.insert((tx.user_id, id), job)
  add_tasks(edit state, edit tx, id, job, drafts)
  job_views.view(state, tx.user_id, id, job)
}

fn add_tasks(edit state: State, edit tx: Tx, job_id: Str, job: Job, tasks: [Draft]) {
  spec requester = tx.user_id
  spec start = state
  for done, new in tasks {
    invariant state.account(requester).deposited == start.account(requester).deposited
    invariant state.tasks.rows_with(it => it.unanswered, requester).size()
      <= start.tasks.rows_with(it => it.unanswered, requester).size() + done

    add_task(edit state, edit tx, job_id, job, new)
  }
}

// Adds a task, and sets its pay aside.
fn add_task(edit state: State, edit tx: Tx, job_id: Str, job: Job, new: Draft) {
  if not is_a_choice(new.expected, job.choices) { panic("a job with a bad check is refused") }
  id = tx.new_id()
  requester = tx.user_id
  files = uploaded_files(state, requester, new.files)

  var account = state.account(requester)
  account.check_covers(job.pay)
  account.committed += job.pay
  state.accounts.put(requester, account)
  state.tasks.insert(id, Task {
    job: job_id,
    requester,
    pay: job.pay,
    prompt: new.prompt,
    files,
    choices: job.choices,
    expected: new.expected,
    copy_of: new.copy_of,
  })
}

fn uploaded_files(state: State, requester: Str, names: [Text]) -> List<FileRef> {
  claim if succeeds {
    every file in result {
      state.files.row((requester, file.sha256)) is some(upload) and upload.blob.size == file.bytes
    }
  }

  claim if succeeds { offer.has_no_repeats(result) }

  Set.of(names).keys().map(sha256 => uploaded_file(state, requester, sha256))
}

// The size comes from the upload, so a requester can't understate it.
fn uploaded_file(state: State, requester: Str, sha256: Str) -> FileRef {
  file = state.files.get((requester, sha256))
    else fail error.bad_request("Upload each file before a task names it.", code: "unknown_file")
  FileRef { sha256, bytes: FileSize.of(file.blob.size) else panic("a larger upload is refused") }
}

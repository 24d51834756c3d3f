// What a requester sees of their jobs: each one's progress, and its tasks with their answers.
import json { Json }
import server/http { Request, SignedIn }
import server/verbs { Verbs }
import ./access
import ./bars
import ./paging { Page, PageQuery }
import ./state { Job, State, database }
import ./task { Choices, Stage, Task, Verdict }
import ./units { Pay }

pub fn add_routes(edit router: http.Router<Text>) {
  router.read("GET /jobs", list)
  router.read("GET /jobs/:id", show)
  router.read("GET /jobs/:id/tasks", list_tasks)
}

pub data JobView is Json {
  id: Text,
  title: Text,
  pay_kobo: Pay,
  choices: Choices?,
  tasks: Int,
  waiting: Int,
  held: Int,
  answered: Int,
  canceled: Int,
  is_canceled: Bool,
  checks_right: Int,
  checks_wrong: Int,
  suspect: Int,
  checks_dropped: Bool,
}

fn count(state: State, job: Str, stage: Stage) -> Int {
  state.tasks.count_by(it => it.stage, (stage.name, job))
}

fn count_checks(state: State, job: Str, verdict: Verdict) -> Int {
  state.tasks.count_by(it => it.verdict, (verdict.name, job))
}

pub fn view(state: State, requester: Str, id: Str, job: Job) -> JobView {
  JobView {
    id,
    title: job.title,
    pay_kobo: job.pay,
    choices: job.choices,
    tasks: state.tasks.count_by(it => it.job, id),
    waiting: count(state, id, :waiting),
    held: count(state, id, :held),
    answered: count(state, id, :answered),
    canceled: count(state, id, :canceled),
    is_canceled: job.is_canceled,
    checks_right: count_checks(state, id, :right),
    checks_wrong: count_checks(state, id, :wrong),
    suspect: bars.suspects(state, requester, id).size,
    checks_dropped: job.checks_dropped,
  }
}

fn show(caller: SignedIn<Text>, request: Request, id: Str) -> JobView {
  database.read(request, state => view(state, caller.id, id, access.job(state, caller.id, id)))
}

fn list(caller: SignedIn<Text>, request: Request, query: PageQuery) -> Page<JobView> {
  database.read(request, state => {
    newest_first = state.jobs.all().under(caller.id).reversed()
    page =
      newest_first.page(query.from, query.limit, ((_, id), job) => view(state, caller.id, id, job))
    Page { items: page.items, next: page.next }
  })
}

data TaskView is Json {
  id: Text,
  prompt: Text,
  pay_kobo: Pay,
  files: List<Text>,
  expected: Text?,
  stage: Stage,
  answer: Text?,
  answered_at: Moment?,
  suspect: Bool,
  redone_as: Text?,
}

fn task_view(state: State, id: Str, task: Task) -> TaskView {
  TaskView {
    id,
    prompt: task.prompt,
    pay_kobo: task.pay,
    files: task.files.map(file => file.sha256),
    expected: task.expected,
    stage: task.stage(),
    answer: task.answer()?.text,
    answered_at: task.answer()?.at,
    suspect: bars.is_suspect(state, task),
    redone_as: state.redone_as(id),
  }
}

// Lists a job's tasks in the order that they were posted, with the answers so far.
fn list_tasks(
  caller: SignedIn<Text>,
  request: Request,
  id: Str,
  query: PageQuery,
) -> Page<TaskView> {
  database.read(request, state => {
    _ = access.job(state, caller.id, id)
    page = state.tasks
      .all_with_key(it => it.job, id)
      .page(query.from, query.limit, (task_id, task) => task_view(state, task_id, task))
    Page { items: page.items, next: page.next }
  })
}

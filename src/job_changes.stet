// What a requester can do to a job once it's posted: cancel it, change its pay or drop its checks.
import error
import json { Json }
import server/http { Request, Response, SignedIn }
import server/rate
import server/verbs { Verbs }
import ./access
import ./idempotency
import ./job_views
import ./state { Job, State, database }
import ./task { Task }
import ./units { Pay }

pub fn add_routes(edit router: http.Router<Text>) {
  router.write("POST /jobs/:id/cancel", cancel)
  router.write("POST /jobs/:id/pay", change_pay)
  router.write("POST /jobs/:id/drop-checks", drop_checks)
}

fn cancel(caller: SignedIn<Text>, request: Request, id: Str) -> Response {
  database.write(request, idempotency.without_key(caller), (state, tx) => {
    job = Job { ..access.job(state, tx.user_id, id), is_canceled: true }
    state.jobs.put((tx.user_id, id), job)
    change_tasks(edit state, tx.user_id, id, after_cancel)
    http.json_of(200, job_views.view(state, tx.user_id, id, job))
  })
}

// A waiting task is refunded now. One that's in a pack stays there, and is refunded only if it
// comes back unanswered. It won't be offered again, so a rise that was set aside for it is returned
// now.
fn after_cancel(task: Task) -> Task? {
  if task.status is :waiting { return Task { ..task, status: :canceled } }
  if task.next_pay is none { none } else { Task { ..task, next_pay: none } }
}

data NewPay is Json { pay_kobo: Pay }

// Each change writes all of the job's remaining tasks to disk again, and may cost nothing.
const changes_of_pay = rate.Rate { name: "changes of pay", n: 30, per: 1m }

fn change_pay(caller: SignedIn<Text>, request: Request, id: Str, new: NewPay) -> Response {
  rate.enforce(changes_of_pay, caller.id)
  database.write(request, idempotency.without_key(caller), (state, tx) => {
    job = Job { ..access.job(state, tx.user_id, id), pay: new.pay_kobo }
    if job.is_canceled {
      fail error.conflict("The job has been canceled.", code: "job_canceled")
    }

    state.jobs.put((tx.user_id, id), job)
    reprice_tasks(edit state, tx.user_id, id, job.pay)
    http.json_of(200, job_views.view(state, tx.user_id, id, job))
  })
}

fn reprice_tasks(edit state: State, requester: Str, job_id: Str, pay: Pay) {
  spec start = old state
  claim if succeeds {
    every key: Text {
      if start.tasks.row(key) is some(was) {
        state.tasks.row(key) is some(task)
          and task.status == was.status
          and if was.job == job_id and was.status is :waiting | :held(_) {
            (task.next_pay else task.pay) == pay
          } else {
            task == was
          }
      }
    }
  }

  change_tasks(edit state, requester, job_id, task => after_change_of_pay(task, pay))
}

fn after_change_of_pay(task: Task, pay: Pay) -> Task? {
  repriced = task.repriced(pay)
  if repriced == task { none } else { repriced }
}

fn drop_checks(caller: SignedIn<Text>, request: Request, id: Str) -> Response {
  database.write(request, idempotency.without_key(caller), (state, tx) => {
    job = Job { ..access.job(state, tx.user_id, id), checks_dropped: true }
    state.jobs.put((tx.user_id, id), job)
    change_tasks(edit state, tx.user_id, id, after_drop)
    http.json_of(200, job_views.view(state, tx.user_id, id, job))
  })
}

// Each check is marked, as well as its job, so that an index can count those that are left.
fn after_drop(task: Task) -> Task? {
  if task.expected is none or task.is_dropped { none } else { Task { ..task, is_dropped: true } }
}

// Replaces each of a job's tasks with what `change` returns, unless that's none, and moves the
// requester's balance to match. If the balance runs out partway, the failure undoes it all.
fn change_tasks(edit state: State, requester: Str, job_id: Str, change: pure fn(Task) -> Task?) {
  spec start = state
  ids = state.tasks.all_with_key(it => it.job, job_id).keys()
  for done, id in ids {
    invariant state.tasks.size() == start.tasks.size()
    invariant every key: Text {
      if ids[..done].has(key) {
        start.tasks.row(key) is some(was) and state.tasks.row(key) == (change(was) else was)
      } else {
        state.tasks.row(key) == start.tasks.row(key)
      }
    }

    task = state.task(id)
    if task.job != job_id or task.requester != requester { panic("a job lists only its own tasks") }
    changed = change(task) else continue
    rise = changed.committed() - task.committed()
    if rise > 0 { state.account(requester).check_covers(rise) }
    state.update_task(id, changed)
  }
}

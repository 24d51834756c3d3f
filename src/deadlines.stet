// Takes back the tasks that weren't answered in time, so that others can do them.
import server/http
import server/jobs
import server/saved_state { Tx }
import ./state { State, database }

pub fn add_routes(edit router: http.Router<Text>) {
  router.background(
    () => jobs.when_due(database, state => state.tasks.times(it => it.lapses), take_back)
  )
}

fn take_back(edit state: State, edit tx: Tx, id: Str) {
  var task = state.task(id)
  is_due = task.status is :held(hold) and hold.lapses_at() <= tx.now
  if not is_due { panic("a task is only due once its hold has lapsed") }
  job = state.jobs.get((task.requester, task.job)) else panic("jobs are never removed")
  if job.is_canceled { return state.refund(id) }

  task.status = :waiting
  state.tasks.put(id, task)
}

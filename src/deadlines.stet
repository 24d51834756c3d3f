// Takes back the tasks that weren't answered in time, so that others can do them.
import clock
import settings
import server/http
import server/jobs
import server/saved_state { Tx }
import ./state { State, database }
import ./task { Startup, Task }

pub fn add_routes(edit router: http.Router<Text>) {
  router.background(() => {
    if clock.sleep_until(first_hour_end(), check_every: 1s) is not :woke { return }
    jobs.when_due(database, state => state.tasks.times(it => it.lapses), take_back)
  })
}

fn first_hour_end() -> Moment { settings.Given<Startup>.get().first_hour_end() }

fn take_back(edit state: State, edit tx: Tx, id: Str) {
  task = state.task(id)
  is_due = task.status is :held(hold) and max(hold.lapses_at(), first_hour_end()) <= tx.now
  if not is_due { panic("a task is only due once its hold has lapsed") }
  job = state.jobs.get((task.requester, task.job)) else panic("jobs are never removed")
  if job.is_canceled { return state.refund(id) }

  state.update_task(id, Task { ..task, status: :waiting, pay: task.asking_pay(), next_pay: none })
}

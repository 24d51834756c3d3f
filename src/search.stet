// Finds tasks that would make a pack. The planner is greedy, so in a mix of jobs one can lead it
// away from another. If the mix makes no pack, each job is therefore tried by itself. This is the
// slow part of making a pack, so it only reads, and other workers' answers don't have to wait.
import ./access
import ./bound
import ./offer { Candidate, Phone, has_no_repeats }
import ./planner
import ./shortlist
import ./sizing { TaskLimit }
import ./state { State }
import ./task { Stage, whole_queue }

// The tasks to plan a pack with, oldest first. There are none if no pack was found.
pub data Found { ids: List<Text>, task_limit: TaskLimit }

pub fn for_phone(state: State, worker: Str, phone: Phone, task_limit: TaskLimit) -> Found {
  // A job is planned whole when it's alone, just as it is below, so others can't change the answer.
  mix = if is_one_job_waiting(state) {
    state.tasks.all_with_key(it => it.waiting, whole_queue).keys()
  } else {
    shortlist.for_phone(state, worker, phone, task_limit)
  }

  if planner.plan(candidates(state, worker, mix), phone, task_limit) is not none {
    return Found { ids: mix, task_limit }
  }

  for job in waiting_jobs(state) {
    ids = state.tasks.all_with_key(it => it.stage, (Stage.waiting.name, job)).keys()
    tasks = candidates(state, worker, ids)
    if not bound.may_make_a_pack(tasks, phone, task_limit) { continue }
    if planner.plan(tasks, phone, task_limit) is not none { return Found { ids, task_limit } }
  }

  Found { ids: [], task_limit }
}

fn is_one_job_waiting(state: State) -> Bool {
  [first] =
    state.tasks.all_with_key(it => it.waiting, whole_queue).limit(1).values() else return false
  state.tasks.count_by(it => it.stage, (Stage.waiting.name, first.job))
    == state.tasks.count_by(it => it.waiting, whole_queue)
}

// Returns their ids, oldest first.
fn waiting_jobs(state: State) -> List<Text> {
  var jobs = Set<Text>()
  for row in state.tasks.all_by(it => it.stage).under(Stage.waiting.name) {
    jobs.add(row.walk_key().1)
  }

  jobs.into_list()
}

// Those of these tasks that the worker may take.
pub fn candidates(state: State, worker: Str, ids: [Text]) -> List<Candidate> {
  available = state.tasks.get_all(ids).filter(((_, task)) => access.may_take(worker, task))
  available.map(((id, task)) => task.candidate(id))
}

// Finds tasks that would make a pack. The planner is greedy, so in a mix of jobs one can lead it
// away from another. If the mix makes no pack, each job is therefore tried by itself. This is the
// slow part of making a pack, so it only reads, and other workers' answers don't have to wait.
part proofs/search

import ./access
import ./bars
import ./bound
import ./offer { Candidate, Phone, has_no_repeats }
import ./planner
import ./shortlist
import ./single
import ./sizing { TaskLimit, max_over_limit }
import ./state { State }
import ./task { Stage, whole_queue }

// The tasks to plan a pack with, oldest first. There are none if no pack was found.
pub data Found {
  ids: List<Text>,
  task_limit: TaskLimit,
  may_go_over: Bool = false,
  barred_by: Set<Text> = Set(),
}

pub fn find_tasks(state: State, worker: Str, phone: Phone, task_limit: TaskLimit) -> Found {
  claim has_no_repeats(result.ids)
  claim if has_sound_files(state) { has_best_single(state, worker, phone, result.ids) }

  barred_by = bars.against(state, worker)
  mix = whole_mix(state, worker, barred_by, phone, task_limit)
  mixed = candidates(state, worker, barred_by, mix)
  if planner.plan(mixed, phone, task_limit) is not none {
    return Found { ids: mix, task_limit, barred_by }
  }

  // These are used only if no job has a pack within the limit.
  var over_limit = if can_go_over(mixed, phone) { mix } else { List<Text>() }
  for job in waiting_jobs(state) {
    tasks = candidates_in(state, worker, barred_by, job)
    fewest = bound.fewest_tasks(tasks, phone, max(task_limit, max_over_limit)) else continue
    if fewest <= task_limit and planner.plan(tasks, phone, task_limit) is not none {
      return Found { ids: waiting_in(state, job), task_limit, barred_by }
    }

    if over_limit.is_empty() and fewest <= max_over_limit and can_go_over(tasks, phone) {
      over_limit = waiting_in(state, job)
    }
  }

  Found { ids: over_limit, task_limit, may_go_over: true, barred_by }
}

// A job that's alone is planned whole, just as when it's tried by itself. With a shortlist, it
// might make a pack that would be missed once other jobs were waiting.
fn whole_mix(
  state: State,
  worker: Str,
  barred_by: Set<Text>,
  phone: Phone,
  task_limit: TaskLimit,
) -> List<Text> {
  proved require bars.are_against(state, worker, barred_by)
  claim has_no_repeats(result)
  claim has_best_single(state, worker, phone, result)

  lone_job(state, barred_by) else shortlist.best_ids(state, worker, barred_by, phone, task_limit)
}

fn can_go_over(tasks: [Candidate], phone: Phone) -> Bool {
  planner.plan_smallest(tasks, phone, max_over_limit) is not none
}

// Returns the waiting tasks if they're all one job's, leaving out those that a bar hides.
fn lone_job(state: State, barred_by: Set<Text>) -> List<Text>? {
  claim if result is some(ids) {
    has_no_repeats(ids) and every id: Text {
      if state.tasks.row(id) is some(task) and task.status is :waiting {
        barred_by.has(task.requester) or ids.has(id)
      }
    }
  }

  var ids = List<Text>(), first_job: Text? = none
  for row in state.tasks.all_with_key(it => it.waiting, whole_queue) {
    task = row.value()
    if barred_by.has(task.requester) { continue }
    if first_job is some(job) and job != task.job { return none }
    first_job = task.job
    ids.push(row.key())
  }

  ids
}

// Returns their ids, oldest first.
fn waiting_jobs(state: State) -> List<Text> {
  var jobs = Set<Text>()
  for row in state.tasks.all_by(it => it.stage).under(Stage.waiting.name) {
    jobs.add(row.walk_key().1)
  }

  jobs.into_list()
}

fn waiting_in(state: State, job: Str) -> List<Text> {
  claim has_no_repeats(result)

  state.tasks.all_with_key(it => it.stage, (Stage.waiting.name, job)).keys()
}

// The `candidates` that are `waiting_in` a job. This is quicker, since it finds each row only once.
fn candidates_in(state: State, worker: Str, barred_by: Set<Text>, job: Str) -> List<Candidate> {
  var found = List<Candidate>()
  for row in state.tasks.all_with_key(it => it.stage, (Stage.waiting.name, job)) {
    id = row.key()
    row.read(task => {
      if access.may_take(worker, barred_by, task) { found.push(task.candidate(id)) }
    })
  }

  found
}

// Those of these tasks that the worker may take.
pub fn candidates(state: State, worker: Str, barred_by: Set<Text>, ids: [Text]) -> List<Candidate> {
  proved require bars.are_against(state, worker, barred_by)
  claim every one in result {
    is_stored(state, one) and access.is_open_to(state, worker, one.id)
  }

  claim if has_sound_files(state) { single.are_well_formed(result) }
  claim if has_no_repeats(ids) { planner.have_distinct_ids(result) }
  claim every id in ids {
    if access.is_open_to(state, worker, id) and state.candidate(id) is some(task) {
      result.has(task)
    }
  }

  available =
    state.tasks.get_all(ids).filter(((_, task)) => access.may_take(worker, barred_by, task))
  available.map(((id, task)) => task.candidate(id))
}

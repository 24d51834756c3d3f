// A requester bars a worker who gets too many of their checks wrong. A bar isn't stored, but
// follows from the answers, so it starts and ends with the change that tips the count.
import ./state { State }
import ./task { Stage, Task }

// `answered` includes the wrong ones.
fn is_careless(wrong: Int, answered: Int) -> Bool { wrong >= 3 and 4 * wrong > answered }

expect is_careless(3, 3) and is_careless(3, 11) and is_careless(4, 15)
expect not is_careless(2, 2) and not is_careless(3, 12) and not is_careless(0, 0)

pub fn is_barred(state: State, requester: Str, worker: Str) -> Bool {
  claim result == is_in_force(state, requester, worker)

  is_careless(
    state.tasks.count_by(it => it.failed, (requester, worker)),
    state.tasks.count_by(it => it.checked, (requester, worker)),
  )
}

// At least three of the checks are wrong, and there are fewer than three right ones for each.
pub spec fn is_in_force(state: State, requester: Str, worker: Str) -> Bool {
  opaque
  wrong = state.tasks.count_by(it => it.failed, (requester, worker))
  right = state.tasks.count_by(it => it.checked, (requester, worker)) - wrong
  wrong > 2 and right < 3 * wrong
}

// The requesters who bar a worker. A search looks these up once, and not for each waiting task.
pub fn against(state: State, worker: Str) -> Set<Text> {
  claim are_against(state, worker, result)

  var requesters = Set<Text>()
  for row in state.tasks.all_with_key(it => it.failed_by, worker) {
    invariant every id: Text {
      if state.tasks.row(id) is some(task) and task.counts_against(worker) {
        _rest.rows_left().has(id) or requesters.has(task.requester)
      }
    }

    requesters.add(row.value().requester)
  }

  prove every requester: Text {
    requesters.has(requester) or state.tasks.count_by(it => it.failed, (requester, worker)) == 0
  } by {
    prove every id: Text {
      requesters.has(requester)
        or not state.tasks.rows_with(it => it.failed, (requester, worker)).has(id)
    }
  }

  requesters.retain(requester => is_barred(state, requester, worker))
  requesters
}

pub spec fn are_against(state: State, worker: Str, barred_by: Set<Text>) -> Bool {
  every requester: Text {
    barred_by.has(requester) == is_in_force(state, requester, worker)
  }
}

pub fn is_suspect(state: State, task: Task) -> Bool {
  task.status is :answered(answer) and is_barred(state, task.requester, answer.worker)
}

// Returns the ids of a job's suspect tasks, in the order that they were posted.
pub fn suspects(state: State, requester: Str, job: Str) -> List<Text> {
  var ids = List<Text>(), known = Map<Text, Bool>()
  if state.tasks.all_by(it => it.failed).under(requester).count() == 0 { return ids }
  for row in state.tasks.all_with_key(it => it.stage, (Stage.answered.name, job)) {
    id = row.key()
    row.read(task => {
      :answered(answer) = task.status else panic("the index lists it as answered")
      if known.get_or_insert_by(answer.worker, () => is_barred(state, requester, answer.worker)) {
        ids.push(id)
      }
    })
  }

  ids
}

// Narrows all the waiting tasks down to those that are worth planning with.
part proofs/shortlist

import ./access
import ./bars
import ./offer { Phone, has_no_repeats }
import ./planner { Prospect, Ranking, Room, Score }
import ./single
import ./sizing { TaskLimit }
import ./state { State }
import ./task { whole_queue }

// Returns the ids of the tasks that lead each of the planner's rankings, and of some that share
// their files, oldest first. It's empty if no task both fits the phone and is worth its data.
pub fn best_ids(
  state: State,
  worker: Str,
  barred_by: Set<Text>,
  phone: Phone,
  task_limit: TaskLimit,
) -> List<Text> {
  proved require bars.are_against(state, worker, barred_by)
  claim has_no_repeats(result) and every id in result { access.is_open_to(state, worker, id) }

  // However long the queue is, the task that would gain the most by itself is listed, or its equal.
  claim every id: Text {
    if gain(state, worker, phone, id) > 0 {
      any listed in result {
        gain(state, worker, phone, listed) >= gain(state, worker, phone, id)
      }
    }
  }

  // There are spares, since other workers may take some of these first.
  wanted = task_limit + 200
  boards = rank(state, worker, barred_by, phone, Room(phone.terms, task_limit), wanted)

  var ids = Set<Text>(), known = Map<Text, List<Text>>()
  for done, leaders in boards {
    invariant every i in 0..done {
      every entry in boards[i].entries { ids.has(entry.id) }
    }

    best = leaders.entries.map(entry => entry.id)
    ids.extend(best)
    ids.add_all(
      sharers(
        state,
        best,
        phone,
        wanted,
        file => known.get_or_insert_by(file, () => first_users(state, barred_by, file, task_limit)),
      )
    )
  }

  oldest_first(state, worker, barred_by, ids.into_list())
}

// This leaves out the worker's own tasks, which may be among the sharers.
fn oldest_first(state: State, worker: Str, barred_by: Set<Text>, ids: [Text]) -> List<Text> {
  proved require bars.are_against(state, worker, barred_by)
  claim every id: Text {
    result.has(id) == (ids.has(id) and access.is_open_to(state, worker, id))
  }

  claim result.is_sorted() and if has_no_repeats(ids) { has_no_repeats(result) }

  open =
    ids.filter(id => state.tasks.get(id) is some(task) and access.may_take(worker, barred_by, task))
  open.sorted()
}

// What a pack of just this task would gain, or 0 if it isn't open to the worker or doesn't fit.
pub spec fn gain(state: State, worker: Str, phone: Phone, id: Str) -> Int {
  task = state.candidate(id) else return 0
  if access.is_open_to(state, worker, id) and single.fits(task, phone) {
    single.gain(task, phone)
  } else {
    0
  }
}

// Finds the leaders by each ranking, in one pass over the waiting tasks.
fn rank(
  state: State,
  worker: Str,
  barred_by: Set<Text>,
  phone: Phone,
  room: Room,
  wanted: LeaderCount,
) -> List<Leaders> {
  proved require bars.are_against(state, worker, barred_by)
  require room.tasks > 0 and room.bytes == phone.terms.budget() - offer.pack_overhead
  claim result.get(by_certain_gain) is some(board)
    and has_true_gains(board, state, worker, phone)
    and every id: Text { covers(board, gain(state, worker, phone, id)) }

  var boards = Ranking.all.map(ranking => Leaders { ranking, wanted })
  var known = counts_after_bars(state, barred_by)
  for row in state.tasks.all_with_key(it => it.waiting, whole_queue) {
    invariant boards.get(by_certain_gain) is some(board)
      and board.ranking is :certain_gain
      and has_true_gains(board, state, worker, phone)
    invariant boards.get(by_certain_gain) is some(board) and every id: Text {
      _rest.rows_left().has(id) or covers(board, gain(state, worker, phone, id))
    }

    task = row.value()
    if not access.may_take(worker, barred_by, task) { continue }
    candidate = task.candidate(row.key())
    prospect = Prospect(candidate, phone.stored, file => count_users(state, file, edit known))
    prove state.tasks.row(candidate.id) == task
    prove if state.candidate(candidate.id) is some(stored) { stored == candidate }
    spec amount = gain(state, worker, phone, candidate.id)
    prove amount == if prospect.fits(room) { single.gain(candidate, phone) } else { 0 }
    spec was = boards[by_certain_gain]
    for at in 0..boards.size {
      invariant boards.get(by_certain_gain) is some(board)
        and if at <= by_certain_gain {
          identical(board, was)
        } else {
          board.ranking is :certain_gain
            and has_true_gains(board, state, worker, phone)
            and covers(board, amount)
            and every entry in was.entries { reaches(board.entries, entry.score.0) }
        }

      edit leaders = boards[at]
      score = prospect.score(leaders.ranking, room, phone.terms.kobo_per_mb) else continue
      leaders.consider(candidate.id, score)
    }
  }

  for edit leaders in boards { leaders.trim() }
  boards
}

// Asking the index is the slowest step of a search, so `known` keeps the counts of shared files.
fn count_users(state: State, sha256: Str, edit known: Map<Text, Int>) -> Int {
  if known.get(sha256) is some(count) { return count }
  count = state.tasks.count_by(it => it.waiting_with, sha256)
  if count > 1 { known[sha256] = count }
  count
}

// A task that a bar hides won't share a file's cost, so this has the counts that the index
// overstates.
fn counts_after_bars(state: State, barred_by: Set<Text>) -> Map<Text, Int> {
  var known = Map<Text, Int>()
  for requester in barred_by {
    for row in state.tasks.all_with_key(it => it.unanswered, requester) {
      row.read(task => {
        if task.status is not :waiting { return }
        for file in task.files {
          count = count_users(state, file.sha256, edit known)
          if count > 1 { known[file.sha256] = count - 1 }
        }
      })
    }
  }

  known
}

data Entry { id: Text, score: Score }

type LeaderCount = Int where it > 0

// The best tasks so far by one ranking. A task has to beat `cutoff` to join them.
type Leaders {
  ranking: Ranking,
  wanted: LeaderCount,
  entries: List<Entry> = [],
  cutoff: Score? = none,
}
  claim if @cutoff is some(cutoff) { reaches(@entries, cutoff.0) }

fn Leaders.consider(edit self, id: Str, score: Score) {
  claim @ranking == old @ranking
  claim reaches(@entries, score.0)
    and every entry in old @entries { reaches(@entries, entry.score.0) }
  claim every entry in @entries {
    (old @entries).has(entry) or (entry.id == id and entry.score == score)
  }

  if @cutoff is some(cutoff) and score <= cutoff { return }
  @entries.push(Entry { id, score })
  if @entries.size >= 2 * @wanted { @trim() }
}

fn Leaders.trim(edit self) {
  claim @ranking == old @ranking
  claim every entry in old @entries { reaches(@entries, entry.score.0) }
  claim every entry in @entries { (old @entries).has(entry) }

  @entries.sort_with((one, other) => one.score > other.score)
  @entries.truncate(@wanted)
  @cutoff = @entries.get(@wanted - 1)?.score
}

// A task may lead only because others share its files, so those have to be on the list too. Without
// them, a thousand leaders could each need a different catalog.
fn sharers(
  state: State,
  leaders: [Text],
  phone: Phone,
  wanted: Size,
  users_of: fn(Str) -> List<Text>,
) -> Set<Text> {
  var found = Set<Text>(), seen = Set<Text>()
  for (_, task) in state.tasks.get_all(leaders) {
    if found.size >= wanted { break }
    for file in task.files {
      if phone.stored.has(file.sha256) or not seen.add(file.sha256) { continue }
      found.extend(users_of(file.sha256))
    }
  }

  found
}

// The oldest waiting tasks that need a file. This may pass over a great many that a bar hides.
fn first_users(state: State, barred_by: Set<Text>, sha256: Str, count: Size) -> List<Text> {
  var ids = List<Text>()
  for row in state.tasks.all_with_key(it => it.waiting_with, sha256) {
    if ids.size == count { break }
    if not row.read(task => barred_by.has(task.requester)) { ids.push(row.key()) }
  }

  ids
}

// Narrows all the waiting tasks down to those that are worth planning with. This is the slow part
// of making a pack, so it only reads, and other workers' answers don't have to wait for it.
import ./access
import ./offer { Phone }
import ./planner { Prospect, Ranking, Room, Score }
import ./state { State }
import ./task { Stage }

// Returns the ids of the tasks that lead each of the planner's rankings, and of some that share
// their files, oldest first. It's empty if no task both fits the phone and is worth its data.
pub fn for_phone(state: State, worker: Str, phone: Phone, task_limit: Size) -> List<Text> {
  // There are spares, since other workers may take some of these first.
  wanted = task_limit + 200
  room = Room(phone.terms, task_limit)
  var boards = Ranking.all.map(ranking => Leaders { ranking, wanted })
  for row in state.tasks.all_by(it => it.stage).under(Stage.waiting.name) {
    task = row.value()
    if not access.may_take(worker, task) { continue }
    candidate = task.candidate(row.key())
    prospect =
      Prospect(candidate, phone.stored, file => state.tasks.count_by(it => it.waiting_with, file))
    for edit leaders in boards {
      score = prospect.score(leaders.ranking, room, phone.terms.kobo_per_mb) else continue
      leaders.consider(candidate.id, score)
    }
  }

  var ids = Set<Text>()
  for edit leaders in boards {
    leaders.trim()
    best = leaders.entries.map(entry => entry.id)
    ids.extend(best)
    ids.add_all(sharers(state, best, phone, task_limit, wanted))
  }

  ids.into_list().filter(id => access.may_take(worker, state.task(id))).sorted()
}

data Entry { id: Text, score: Score }

// The best tasks so far by one ranking. A task has to beat `cutoff` to join them.
type Leaders { ranking: Ranking, wanted: Size, entries: List<Entry> = [], cutoff: Score? = none }

fn Leaders.consider(edit self, id: Str, score: Score) {
  if @cutoff is some(cutoff) and score <= cutoff { return }
  @entries.push(Entry { id, score })
  if @entries.size >= 2 * @wanted { @trim() }
}

fn Leaders.trim(edit self) {
  @entries.sort_with((one, other) => one.score > other.score)
  @entries.truncate(@wanted)
  @cutoff = @entries.get(@wanted - 1)?.score
}

// A task may lead only because others share its files, so those have to be on the list too. Without
// them, a thousand leaders could each need a different catalog.
fn sharers(
  state: State,
  leaders: [Text],
  phone: Phone,
  task_limit: Size,
  wanted: Size,
) -> Set<Text> {
  var found = Set<Text>(), seen = Set<Text>()
  for (_, task) in state.tasks.get_all(leaders) {
    if found.size >= wanted { break }
    for file in task.files {
      if phone.stored.has(file.sha256) or not seen.add(file.sha256) { continue }
      found.extend(
        state.tasks.all_with_key(it => it.waiting_with, file.sha256).limit(task_limit).keys()
      )
    }
  }

  found
}

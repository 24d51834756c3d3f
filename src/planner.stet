// Chooses the tasks for a pack. Finding the very best set is a knapsack problem, so this fills a
// pack greedily in a few ways, and keeps the one that leaves the worker the most after data costs.
// It only proposes: offer.stet decides what may be offered.
import ./offer { Candidate, FileRef, Offer, Phone, Terms }
import ./units { KoboPerMb, Pay, bytes_per_mb }

// What adding one task to a pack would pay, and what it would take to download.
pub type Prospect {
  pay: Pay,
  new_bytes: Int,   // all that it needs and the phone lacks
  own_bytes: Int,   // the part of that which no other task needs
  fair_bytes: Int,  // its part of `new_bytes`, if each file is split among the tasks that need it
}

// `count_users` returns how many tasks need a file, including this one.
pub fn Prospect.new(task: Candidate, stored: Set<Text>, count_users: fn(Str) -> Int) -> Prospect {
  text = task.text_bytes
  var prospect = Prospect { pay: task.pay, new_bytes: text, own_bytes: text, fair_bytes: text }
  for file in task.files {
    if stored.has(file.sha256) { continue }
    users = count_users(file.sha256)
    prospect.new_bytes += file.download_bytes()
    prospect.fair_bytes += file.download_bytes() / users
    if users == 1 { prospect.own_bytes += file.download_bytes() }
  }

  prospect
}

// Stops counting a shared file, once another task has brought it into the pack.
fn Prospect.discount(edit self, file: FileRef, users: Int) {
  @new_bytes -= file.download_bytes()
  @fair_bytes -= file.download_bytes() / users
}

// What's left in a pack that's being filled.
pub data Room { tasks: Int, bytes: Int }

pub fn Room.new(terms: Terms, task_limit: Int) -> Room {
  Room { tasks: task_limit, bytes: terms.budget() - offer.pack_overhead }
}

pub fn Prospect.fits(self, room: Room) -> Bool { room.tasks > 0 and @new_bytes <= room.bytes }

// Splits the shared files among as many tasks like this one as there are, or as there's room for.
// A large file that no task could pay for alone may then be worth downloading.
fn Prospect.likely_bytes(self, room: Room) -> Int {
  others = min(room.tasks - 1, (room.bytes - @new_bytes) / max(@own_bytes, 1))
  max(@fair_bytes, @own_bytes + (@new_bytes - @own_bytes) / (others + 1))
}

pub type Ranking =
  | likely_gain   // suits a pack that runs out of tasks first
  | pay_per_byte  // suits one that runs out of bytes first
  | certain_gain  // counts on no later task to share the cost

// Higher is better. Of two that are worth the same, as when data is free, the smaller one wins.
pub type Score = (F64, Int)

// Returns none for a task that doesn't fit, or that isn't worth its data.
pub fn Prospect.score(self, ranking: Ranking, room: Room, kobo_per_mb: KoboPerMb) -> Score? {
  if not @fits(room) { return none }
  bytes = if ranking is :certain_gain { @new_bytes } else { @likely_bytes(room) }
  gain = @pay * bytes_per_mb - bytes * kobo_per_mb  // in millionths of a kobo
  if gain <= 0 { return none }

  worth = match ranking {
    :likely_gain | :certain_gain => F64(gain)
    :pay_per_byte => F64(@pay) / F64(bytes)
  }

  (worth, -bytes)
}

// Returns none if it finds no pack that may be offered. Of equal tasks, the earlier is taken.
pub fn plan(tasks: [Candidate], phone: Phone, task_limit: Size) -> Offer? {
  claim if result is some(made) {
    made.terms == phone.terms
      and made.task_ids.size <= task_limit
      and (made.data_cost - 1) * 1_000_000 < made.download_bytes * phone.terms.kobo_per_mb
  }

  // The phone isn't left without a file that one of its tasks needs.
  claim if result is some(made) { has_every_file(made, tasks, phone) }

  claim if result is some(made) { is_drawn_from(made, tasks, phone) }

  var best: Offer? = none
  for ranking in Ranking.all {
    made = offer.make(fill(tasks, phone, task_limit, ranking), phone) else continue
    if best is some(rival) and not is_better(made, rival) { continue }
    best = made
  }

  best
}

pub spec fn is_drawn_from(made: Offer, tasks: [Candidate], phone: Phone) -> Bool {
  any chosen: List<Candidate> {
    made.is_for(chosen, phone) and every task in chosen { tasks.has(task) }
  }
}

spec fn has_every_file(made: Offer, tasks: [Candidate], phone: Phone) -> Bool {
  every id in made.task_ids {
    any task in tasks {
      task.id == id
        and every file in task.files { phone.stored.has(file.sha256) or made.downloads.has(file) }
    }
  }
}

fn is_better(one: Offer, other: Offer) -> Bool {
  (one.net(), -one.download_bytes) > (other.net(), -other.download_bytes)
}

// Takes the best task that's left until none fits. Each makes those that share its files cheaper.
fn fill(tasks: [Candidate], phone: Phone, task_limit: Size, ranking: Ranking) -> List<Candidate> {
  claim result.size <= task_limit
  claim every task in result { tasks.has(task) }

  var users = users_of_missing_files(tasks, phone.stored)
  var left = tasks.map(task => {
    some(
      Prospect(
        task,
        phone.stored,
        file => users.get(file)?.size else panic("it's missing, so it's listed"),
      )
    )
  })

  var room = Room(phone.terms, task_limit), chosen = List<Candidate>()
  while chosen.size < task_limit {
    at = best_of(left, ranking, room, phone.terms.kobo_per_mb) else break
    taken = left[at].take() else panic("only a task that's left has a score")
    room = Room { tasks: room.tasks - 1, bytes: room.bytes - taken.new_bytes }
    chosen.push(tasks[at])

    for file in tasks[at].files {
      sharers = users.swap_remove(file.sha256) else continue
      for sharer in sharers {
        if edit left[sharer] is some(prospect) { prospect.discount(file, sharers.size) }
      }
    }
  }

  chosen
}

// For each file that the phone lacks, the positions of the tasks that need it.
fn users_of_missing_files(tasks: [Candidate], stored: Set<Text>) -> Map<Text, List<Int>> {
  var users = Map<Text, List<Int>>()
  for at, task in tasks {
    for file in task.files {
      if not stored.has(file.sha256) { users.get_or_insert(file.sha256, []).push(at) }
    }
  }

  users
}

fn best_of(left: [Prospect?], ranking: Ranking, room: Room, kobo_per_mb: KoboPerMb) -> Int? {
  var best: (Int, Score)? = none
  for at, entry in left {
    prospect = entry else continue
    score = prospect.score(ranking, room, kobo_per_mb) else continue
    if best is some((_, top)) and score <= top { continue }
    best = (at, score)
  }

  best.map(((at, _)) => at)
}

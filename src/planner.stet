// Chooses the tasks for a pack. Finding the very best set is a knapsack problem, so this fills a
// pack greedily in a few ways, and keeps the one that leaves the worker the most after data costs.
// It only proposes: offer.stet decides what may be offered.
part proofs/planner

import ./offer { Candidate, FileRef, Offer, Phone, Terms, added_bytes, file_bytes, has_no_repeats }
import ./single { are_well_formed }
import ./units { KoboPerMb, Pay, bytes_per_mb }

// What adding one task to a pack would pay, and what it would take to download.
pub type Prospect {
  pay: Pay,
  pub readonly new_bytes: Int,   // all that it needs and the phone lacks
  pub readonly own_bytes: Int,   // the part of that which no other task needs
  pub readonly fair_bytes: Int,  // its part of that, if each file is split among those that need it
}

// `count_users` returns how many tasks need a file, including this one.
pub fn Prospect.new(task: Candidate, stored: Set<Text>, count_users: fn(Str) -> Int) -> Prospect {
  claim result.pay == task.pay and result.new_bytes == single.bytes(task, stored)

  text = task.text_bytes
  var prospect = Prospect { pay: task.pay, new_bytes: text, own_bytes: text, fair_bytes: text }
  for file in task.files {
    if stored.has(file.sha256) { continue }
    users = count_users(file.sha256)
    prospect.new_bytes += file.download_bytes()
    prospect.fair_bytes += file.download_bytes() / users
    if users == 1 { prospect.own_bytes += file.download_bytes() }
  }

  prospect
}

// Stops counting a shared file, once another task has brought it into the pack.
fn Prospect.discount(edit self, file: FileRef, users: Int) {
  @new_bytes -= file.download_bytes()
  @fair_bytes -= file.download_bytes() / users
}

// What's left in a pack that's being filled.
pub data Room { tasks: Int, bytes: Int }

pub fn Room.new(terms: Terms, task_limit: Int) -> Room {
  Room { tasks: task_limit, bytes: terms.budget() - offer.pack_overhead }
}

pub fn Prospect.fits(self, room: Room) -> Bool { room.tasks > 0 and @new_bytes <= room.bytes }

// Splits the shared files among as many tasks like this one as there are, or as there's room for.
// A large file that no task could pay for alone may then be worth downloading.
fn Prospect.likely_bytes(self, room: Room) -> Int {
  max(@fair_bytes, @own_bytes + (@new_bytes - @own_bytes) / @places(room))
}

// How many tasks like this one there's room for, counting their shared files once.
fn Prospect.places(self, room: Room) -> Int {
  min(room.tasks, 1 + (room.bytes - @new_bytes) / max(@own_bytes, 1))
}

// What filling the room with tasks like this one would gain, in millionths of a kobo.
fn Prospect.gain_if_repeated(self, room: Room, kobo_per_mb: KoboPerMb) -> Int {
  count = @places(room)
  bytes = @new_bytes + (count - 1) * @own_bytes
  count * @pay * bytes_per_mb - bytes * kobo_per_mb
}

// About how many tasks share its new files, including itself.
fn Prospect.sharers(self) -> Int {
  max((@new_bytes - @own_bytes) / max(@fair_bytes - @own_bytes, 1), 1)
}

pub type Ranking =
  | likely_gain    // suits a pack that runs out of tasks first
  | pay_per_byte   // suits one that runs out of bytes first
  | certain_gain   // counts on no later task to share the cost
  | group_gain     // makes room for a large shared file before a stray task can use it up
  | repeated_gain  // suits a pack that's short of both tasks and bytes

// Higher is better. Of two that are worth the same, as when data is free, the smaller one wins.
pub type Score = (Worth, Int)
pub type Worth = F64 where not it.is_nan()

// Returns none for a task that doesn't fit, or that isn't worth its data.
pub fn Prospect.score(self, ranking: Ranking, room: Room, kobo_per_mb: KoboPerMb) -> Score? {
  spec certain = @certain_gain(kobo_per_mb)
  claim if result is not none { @fits(room) }
  claim if ranking is :certain_gain { (result is not none) == (@fits(room) and certain > 0) }
  claim if ranking is :certain_gain and result is some(found) { found.0 == F64(certain) }

  if not @fits(room) { return none }
  bytes = if ranking is :certain_gain { @new_bytes } else { @likely_bytes(room) }
  gain = @pay * bytes_per_mb - bytes * kobo_per_mb  // in millionths of a kobo
  if gain <= 0 { return none }

  worth = match ranking {
    :likely_gain | :certain_gain => F64(gain)
    :pay_per_byte => F64(@pay) / F64(bytes)
    :group_gain => F64(gain) * F64(min(@sharers(), @places(room)))
    :repeated_gain => F64(@gain_if_repeated(room, kobo_per_mb))
  }

  (worth, -bytes)
}

// Returns none if it finds no pack that may be offered. Of equal tasks, the earlier is taken.
pub fn plan(tasks: [Candidate], phone: Phone, task_limit: Size) -> Offer? {
  claim if result is some(made) { keeps_to(made, phone, task_limit) }

  // Among other things, the phone isn't left without a file that one of its tasks needs.
  claim if result is some(made) { is_drawn_from(made, tasks, phone) }
  claim if result is some(made) and have_distinct_ids(tasks) { has_no_repeats(made.task_ids) }

  // If any task would make a pack by itself, there's a pack, and it leaves the worker as much.
  spec can_plan = are_well_formed(tasks) and task_limit > 0
  claim if can_plan { beats_every_single(result, tasks, phone) }

  start = Start(tasks, phone.stored)
  var best: Offer? = none
  for done, ranking in Ranking.all {
    invariant if can_plan and Ranking.all[..done].has(:certain_gain) {
      beats_every_single(best, tasks, phone)
    }

    made = offer.make(fill(tasks, start, phone, task_limit, ranking, :full), phone) else continue
    if best is some(rival) and not is_better(made, rival) { continue }
    best = made
  }

  best
}

// Like `plan`, but takes only as many tasks as the margin needs, and as few as it can.
pub fn plan_smallest(tasks: [Candidate], phone: Phone, task_limit: Size) -> Offer? {
  claim if result is some(made) { keeps_to(made, phone, task_limit) }
  claim if result is some(made) { is_drawn_from(made, tasks, phone) }
  claim if result is some(made) and have_distinct_ids(tasks) { has_no_repeats(made.task_ids) }

  start = Start(tasks, phone.stored)
  var best: Offer? = none
  for ranking in Ranking.all {
    chosen = fill(tasks, start, phone, task_limit, ranking, :margin_is_met)
    if offer.make(chosen, phone) is none { continue }
    made = offer.make(without_spares(chosen, phone), phone) else panic("what's left makes a pack")
    if best is some(rival) and not is_smaller(made, rival) { continue }
    best = made
  }

  best
}

// An early task may turn out not to be needed, once later ones have paid for their shared file.
fn without_spares(tasks: [Candidate], phone: Phone) -> List<Candidate> {
  claim result.size <= tasks.size and every task in result { tasks.has(task) }
  claim if have_distinct_ids(tasks) { have_distinct_ids(result) }

  var kept = copy tasks
  while last_spare(kept, phone) is some(at) { kept.remove(at) }
  kept
}

fn last_spare(tasks: [Candidate], phone: Phone) -> Int? {
  for at in reverse 0..tasks.size {
    if offer.make(tasks[..at] + tasks[at + 1..], phone) is not none { return at }
  }

  none
}

pub spec fn keeps_to(made: Offer, phone: Phone, task_limit: Int) -> Bool {
  made.terms == phone.terms
    and made.task_ids.size <= task_limit
    and (made.data_cost - 1) * 1_000_000 < made.download_bytes * phone.terms.kobo_per_mb
}

pub spec fn is_drawn_from(made: Offer, tasks: [Candidate], phone: Phone) -> Bool {
  any chosen: List<Candidate> {
    made.is_for(chosen, phone) and every task in chosen { tasks.has(task) }
  }
}

pub spec fn have_distinct_ids(tasks: [Candidate]) -> Bool {
  every i in 0..tasks.size {
    every j in 0..i { tasks[i].id != tasks[j].id }
  }
}

spec fn beats_every_single(found: Offer?, tasks: [Candidate], phone: Phone) -> Bool {
  every task in tasks { single.is_matched_by(found, task, phone) }
}

fn is_better(one: Offer, other: Offer) -> Bool {
  (one.net(), -one.download_bytes) > (other.net(), -other.download_bytes)
}

fn is_smaller(one: Offer, other: Offer) -> Bool {
  if one.task_ids.size == other.task_ids.size { return is_better(one, other) }
  one.task_ids.size < other.task_ids.size
}

// For each file that's in neither the phone nor the pack, the positions of the tasks that need it.
type Users = Map<Text, List<Int>>

// How things stand before any task is taken. It's worked out once for all of the rankings.
type Start { users: Users, left: List<Prospect?> }

fn Start.new(tasks: [Candidate], stored: Set<Text>) -> Start {
  claim result.is_for(tasks, stored)

  users = users_of_missing_files(tasks, stored)
  left = prospects(tasks, stored, users)
  Start { users, left }
}

type Until = full | margin_is_met

// Takes the best task that's left, while one fits. Each makes those that share its files cheaper.
fn fill(
  tasks: [Candidate],
  start: Start,
  phone: Phone,
  task_limit: Size,
  ranking: Ranking,
  until: Until,
) -> List<Candidate> {
  proved require start.is_for(tasks, phone.stored)
  spec is_sound = are_well_formed(tasks)
  claim result.size <= task_limit
  claim every task in result { tasks.has(task) }
  claim if have_distinct_ids(tasks) { have_distinct_ids(result) }
  claim if is_sound and not result.is_empty() { bytes_to_spare(result, phone) >= 0 }

  // By this ranking, the first task is the best single one, and each later one adds to the gain.
  spec is_certain = is_sound and ranking is :certain_gain
  claim if is_certain and task_limit > 0 { gains_most(result, tasks, phone) }

  var users = copy start.users, left = copy start.left
  var ceilings = List.filled(left.size, F64.infinity())
  var room = Room(phone.terms, task_limit), chosen = List<Candidate>()
  prove every task in tasks {
    task.text_bytes + pending_bytes(task.files, users) == single.bytes(task, phone.stored)
  }

  while chosen.size < task_limit {
    invariant left.size == tasks.size and room.tasks == task_limit - chosen.size
    invariant every task in chosen { tasks.has(task) }
    invariant if have_distinct_ids(tasks) { are_taken_once(chosen, left, tasks) }
    invariant if is_sound {
      is_in_step(left, users, tasks) and are_pending(users, tasks, chosen, phone)
    }

    invariant if is_sound { room.bytes == bytes_to_spare(chosen, phone) }
    invariant if chosen.is_empty() { are_alone(left, tasks, phone.stored) } else { room.bytes >= 0 }
    invariant if is_certain and not chosen.is_empty() { gains_most(chosen, tasks, phone) }

    at = best_of(left, edit ceilings, ranking, room, phone.terms.kobo_per_mb) else break
    taken = left[at].take() else panic("only a task that's left has a score")
    prove if is_sound {
      pending_bytes(tasks[at].files, users) == added_bytes(tasks[at].files, chosen, phone.stored)
    }

    room = Room { tasks: room.tasks - 1, bytes: room.bytes - taken.new_bytes }
    spec earlier = chosen
    chosen.push(tasks[at])
    prove if is_sound {
      bytes_of(chosen, phone) == bytes_of(earlier, phone) + taken.new_bytes
    }

    prove if is_sound {
      gain_of(chosen, phone)
        == gain_of(earlier, phone) + taken.certain_gain(phone.terms.kobo_per_mb)
    }

    if until is :margin_is_met
        and phone.terms.allow(phone.terms.budget() - room.bytes, chosen.sum(task => task.pay)) {
      break
    }

    lift_ceilings(edit ceilings, users, tasks[at])
    share_files(edit left, edit users, tasks, at)
  }

  chosen
}

fn prospects(tasks: [Candidate], stored: Set<Text>, users: Users) -> List<Prospect?> {
  claim are_alone(result, tasks, stored)

  tasks.map(task => {
    some(
      Prospect(
        task,
        stored,
        file => users.get(file)?.size else panic("it's missing, so it's listed"),
      )
    )
  })
}

// Stops charging the other tasks for the files of the one at `taken`.
fn share_files(edit left: List<Prospect?>, edit users: Users, tasks: [Candidate], taken: Int) {
  require 0 <= taken < tasks.size
  spec was_right = are_well_formed(tasks) and is_in_step(old left, old users, tasks)
  claim has_same_gaps(left, old left) and lacks_just(users, old users, tasks[taken].files)
  claim if was_right { is_in_step(left, users, tasks) }

  for file in tasks[taken].files {
    invariant if was_right { is_in_step(left, users, tasks) }

    spec before = users
    sharers = users.swap_remove(file.sha256) else continue
    prove if was_right {
      every at in 0..tasks.size { sharers.has(at) == tasks[at].files.has(file) }
    }

    prove every task in tasks {
      if was_right {
        pending_bytes(task.files, users)
          == pending_bytes(task.files, before)
            - if task.files.has(file) { file.bytes + offer.file_overhead } else { 0 }
      }
    } by {
      one_less_pending(task.files, file, before, users)
    }

    discount_all(edit left, file, sharers)
  }
}

fn discount_all(edit left: List<Prospect?>, file: FileRef, sharers: [Int]) {
  claim has_same_gaps(left, old left)
  claim if has_no_repeats(sharers) { is_discounted(left, old left, file, sharers) }

  for sharer in sharers {
    if edit left[sharer] is some(prospect) { prospect.discount(file, sharers.size) }
  }
}

fn users_of_missing_files(tasks: [Candidate], stored: Set<Text>) -> Users {
  claim every task in tasks {
    every file in task.files { result.has(file.sha256) == not stored.has(file.sha256) }
  }

  claim if are_well_formed(tasks) { lists_users(result, tasks) }

  var users = Users()
  for at, task in tasks {
    invariant lists_so_far(users, tasks, stored, at, 0)
    invariant if are_well_formed(tasks) { lists_each_once(users) }

    for done, file in task.files {
      invariant lists_so_far(users, tasks, stored, at, done)
      invariant if are_well_formed(tasks) { lists_each_once(users) }

      if not stored.has(file.sha256) { users.get_or_insert(file.sha256, []).push(at) }
    }
  }

  users
}

// The tasks that share a file with this one are about to get cheaper, so they may be worth more.
fn lift_ceilings(edit ceilings: [F64], users: Users, taken: Candidate) {
  for file in taken.files {
    sharers = users.get(file.sha256) else continue
    for sharer in sharers { ceilings[sharer] = F64.infinity() }
  }
}

// A task's ceiling is what it was last worth. That can only fall as the room shrinks, so most tasks
// needn't be scored again.
fn best_of(
  left: [Prospect?],
  edit ceilings: [F64],
  ranking: Ranking,
  room: Room,
  kobo_per_mb: KoboPerMb,
) -> Int? {
  claim if result is some(found) { left.get(found) is some(some(winner)) and winner.fits(room) }
  claim if ranking is :certain_gain and every entry in left { (entry?.new_bytes else 0) >= 0 } {
    gain_at(left, result, kobo_per_mb) >= 0 and every entry in left {
      if entry is some(rival) and rival.fits(room) {
        rival.certain_gain(kobo_per_mb) <= gain_at(left, result, kobo_per_mb)
      }
    }
  }

  var best: (Int, Score)? = none
  for at, entry in left {
    invariant if best is some((found, top)) {
      left.get(found) is some(some(winner))
        and winner.fits(room)
        and if ranking is :certain_gain and winner.new_bytes >= 0 {
          winner.certain_gain(kobo_per_mb) > 0 and top.0 == F64(winner.certain_gain(kobo_per_mb))
        }
    }

    // A certain gain is as quick to work out again.
    to_beat = best?.1.0 else -F64.max_value()
    if ranking is not :certain_gain and ceilings[at] < to_beat { continue }

    prospect = entry else continue
    ceilings[at] = -F64.infinity()
    score = prospect.score(ranking, room, kobo_per_mb) else continue
    ceilings[at] = score.0
    if best is some((_, top)) and score <= top { continue }
    best = (at, score)
  }

  best.map(((at, _)) => at)
}

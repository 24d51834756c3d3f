// Rules out a job that can't make a pack, which is far quicker than planning with it. A mistake
// would hide work, so each figure here errs in the job's favor.
import ./offer { Candidate, Phone }
import ./planner { Prospect }

// Any pack of up to `task_limit` of these tasks has at least this many. If this returns none, no
// such pack would both fit and pay.
pub fn fewest_tasks(tasks: [Candidate], phone: Phone, task_limit: Size) -> Int? {
  top_pay = tasks.max_by(task => task.pay)?.pay else return none
  most = min(tasks.size, task_limit)
  if most * top_pay < phone.terms.margin { return none }

  var users = Map<Str, Int>()
  for task in tasks {
    for file in task.files { users.increment(file.sha256) }
  }

  // No file can be split among more tasks than a pack holds.
  prospects = tasks.map(task => Prospect(task, phone.stored, file => min(users[file], most)))
  fair = prospects.map(one => one.fair_bytes).sorted()
  own = prospects.map(one => one.own_bytes).sorted()
  shared = prospects.map(one => one.new_bytes - one.own_bytes).sorted()

  // A pack takes at least its tasks' fair parts. It also takes at least their own bytes, and the
  // shared files of whichever of them has the most.
  var fair_total = 0, own_total = 0
  for at in 0..most {
    fair_total += fair[at]
    own_total += own[at]
    bytes = offer.pack_overhead + max(fair_total, own_total + shared[at])
    if phone.terms.allow(bytes, (at + 1) * top_pay) { return at + 1 }
  }

  none
}

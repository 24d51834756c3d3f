// Why the planner's running counts of bytes are right.
part of planner

spec fn needs(task: Candidate, sha256: Str) -> Bool {
  any file in task.files { file.sha256 == sha256 }
}

// Each file's list has just the tasks that need it, once each.
spec fn lists_users(users: Users, tasks: [Candidate]) -> Bool {
  every sha256: Text {
    if users.get(sha256) is some(listed) {
      has_no_repeats(listed) and every at: Int {
        listed.has(at) == (0 <= at < tasks.size and needs(tasks[at], sha256))
      }
    }
  }
}

// The bytes of those files that are still to be brought into the pack.
spec fn pending_bytes(files: [FileRef], users: Users) -> Int {
  files.sum(file => if users.has(file.sha256) { file.bytes + offer.file_overhead } else { 0 })
}

spec fn is_up_to_date(left: [Prospect?], tasks: [Candidate], users: Users) -> Bool {
  left.size == tasks.size and every at in 0..left.size {
    if left[at] is some(prospect) {
      prospect.pay == tasks[at].pay
        and prospect.new_bytes == tasks[at].text_bytes + pending_bytes(tasks[at].files, users)
    }
  }
}

proof fn one_less_pending(files: [FileRef], gone: FileRef, before: Users, after: Users) {
  require has_no_repeats(files), every file in files { file.sha256 != gone.sha256 or file == gone }
  require before.has(gone.sha256)
  require every sha256: Text {
    after.has(sha256) == (before.has(sha256) and sha256 != gone.sha256)
  }

  claim pending_bytes(files, after)
    == pending_bytes(files, before)
      - if files.has(gone) { gone.bytes + offer.file_overhead } else { 0 }

  if not files.is_empty() {
    one_less_pending(files[..files.size - 1], gone, before, after)
  }
}

spec fn bytes_of(tasks: [Candidate], phone: Phone) -> Int {
  tasks.sum(task => task.text_bytes) + file_bytes(tasks, phone.stored)
}

spec fn gain_of(tasks: [Candidate], phone: Phone) -> Int {
  tasks.sum(task => task.pay) * 1_000_000 - bytes_of(tasks, phone) * phone.terms.kobo_per_mb
}

// No task has been taken, so each is charged for all that it needs.
spec fn are_alone(left: [Prospect?], tasks: [Candidate], stored: Set<Text>) -> Bool {
  left.size == tasks.size and every at in 0..tasks.size {
    left[at] is some(prospect)
      and prospect.pay == tasks[at].pay
      and prospect.new_bytes == single.bytes(tasks[at], stored)
  }
}

spec fn Start.is_for(self, tasks: [Candidate], stored: Set<Text>) -> Bool {
  are_alone(@left, tasks, stored)
    and (not are_well_formed(tasks) or lists_users(@users, tasks))
    and every task in tasks {
      every file in task.files { @users.has(file.sha256) == not stored.has(file.sha256) }
    }
}

spec fn is_discounted(
  after: [Prospect?],
  before: [Prospect?],
  file: FileRef,
  sharers: [Int],
) -> Bool {
  after.size == before.size and every at in 0..after.size {
    if after[at] is some(now) {
      before[at] is some(was)
        and now.pay == was.pay
        and now.new_bytes
          == was.new_bytes - if sharers.has(at) { file.bytes + offer.file_overhead } else { 0 }
    }
  }
}

// The lists cover the tasks before `at`, and that task's first `done` files.
spec fn lists_so_far(
  users: Users,
  tasks: [Candidate],
  stored: Set<Text>,
  at: Int,
  done: Int,
) -> Bool {
  every sha256: Text {
    if stored.has(sha256) {
      not users.has(sha256)
    } else {
      every user: Int {
        (users.get(sha256) is some(listed) and listed.has(user))
          == (0 <= user < tasks.size and any i, file in tasks[user].files {
            file.sha256 == sha256 and (user < at or (user == at and i < done))
          })
      }
    }
  }
}

spec fn gain_at(left: [Prospect?], at: Int?, kobo_per_mb: KoboPerMb) -> Int {
  if at is some(i) and left.get(i) is some(some(prospect)) {
    prospect.certain_gain(kobo_per_mb)
  } else {
    0
  }
}

// The same tasks have been taken.
spec fn has_same_gaps(after: [Prospect?], before: [Prospect?]) -> Bool {
  after.size == before.size
    and every at in 0..after.size { (after[at] is none) == (before[at] is none) }
}

spec fn Prospect.certain_gain(self, kobo_per_mb: KoboPerMb) -> Int {
  @pay * 1_000_000 - @new_bytes * kobo_per_mb
}

spec fn bytes_to_spare(chosen: [Candidate], phone: Phone) -> Int {
  phone.terms.budget() - offer.pack_overhead - bytes_of(chosen, phone)
}

spec fn gains_most(chosen: [Candidate], tasks: [Candidate], phone: Phone) -> Bool {
  every task in tasks {
    if single.fits(task, phone) { gain_of(chosen, phone) >= single.gain(task, phone) }
  }
}

spec fn are_taken_once(chosen: [Candidate], left: [Prospect?], tasks: [Candidate]) -> Bool {
  have_distinct_ids(chosen) and left.size == tasks.size and every at in 0..tasks.size {
    left[at] is none or every task in chosen { task.id != tasks[at].id }
  }
}

spec fn is_in_step(left: [Prospect?], users: Users, tasks: [Candidate]) -> Bool {
  lists_users(users, tasks) and is_up_to_date(left, tasks, users)
}

// The files that have lists are those that neither the phone nor the chosen tasks have.
spec fn are_pending(users: Users, tasks: [Candidate], chosen: [Candidate], phone: Phone) -> Bool {
  every task in tasks {
    every file in task.files {
      users.has(file.sha256) == not offer.is_at_hand(file, chosen, phone.stored)
    }
  }
}

spec fn lacks_just(after: Users, before: Users, files: [FileRef]) -> Bool {
  every sha256: Text {
    after.has(sha256) == (before.has(sha256) and not any file in files { file.sha256 == sha256 })
  }
}

spec fn lists_each_once(users: Users) -> Bool {
  every sha256: Text {
    if users.get(sha256) is some(listed) { has_no_repeats(listed) }
  }
}

// What a pack of a single task would take and pay. Only claims use this, as the least that the
// shortlist and the planner have to match.
import ./offer { Candidate, FileRef, Offer, Phone, file_overhead, has_no_repeats, pack_overhead }

spec fn bytes_to_get(file: FileRef, stored: Set<Text>) -> Int {
  if stored.has(file.sha256) { 0 } else { file.bytes + file_overhead }
}

pub spec fn bytes(task: Candidate, stored: Set<Text>) -> Int {
  claim result >= 0

  task.text_bytes + task.files.sum(file => bytes_to_get(file, stored))
}

pub spec fn fits(task: Candidate, phone: Phone) -> Bool {
  total = pack_overhead + bytes(task, phone.stored)
  total <= phone.terms.free_bytes and total <= phone.terms.allowance_bytes
}

// A task's pay less the cost of its data, in millionths of a kobo.
pub spec fn gain(task: Candidate, phone: Phone) -> Int {
  task.pay * 1_000_000 - bytes(task, phone.stored) * phone.terms.kobo_per_mb
}

// The same, after the pack's own overhead.
spec fn net(task: Candidate, phone: Phone) -> Int {
  gain(task, phone) - pack_overhead * phone.terms.kobo_per_mb
}

pub spec fn makes_a_pack(task: Candidate, phone: Phone) -> Bool {
  fits(task, phone) and net(task, phone) >= phone.terms.margin * 1_000_000
}

// If the task would make a pack, then one was found that leaves the worker as much, in whole kobo.
pub spec fn is_matched_by(found: Offer?, task: Candidate, phone: Phone) -> Bool {
  not makes_a_pack(task, phone)
    or (found is some(made) and (made.pay - made.data_cost + 1) * 1_000_000 > net(task, phone))
}

// No task names a file twice, and files with the same hash have the same size.
pub spec fn are_well_formed(tasks: [Candidate]) -> Bool {
  every task in tasks {
    has_no_repeats(task.files) and every other in tasks { sizes_agree(task.files, other.files) }
  }
}

pub spec fn sizes_agree(files: [FileRef], others: [FileRef]) -> Bool {
  every file in files {
    every other in others { file.sha256 != other.sha256 or file.bytes == other.bytes }
  }
}

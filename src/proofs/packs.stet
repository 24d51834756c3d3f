// What the search and the planner prove together, in terms of the stored tasks.
part of packs

// If any waiting task would make a pack by itself, the phone is offered one that leaves its worker
// as much. Nothing calls this. It takes the two steps of `POST /packs`, with no change between
// them.
pub fn search_and_choose(state: State, worker: Str, phone: Phone, limit: TaskLimit) -> Offer? {
  claim if has_sound_files(state) {
    every id: Text {
      if access.is_open_to(state, worker, id) and state.candidate(id) is some(task) {
        single.is_matched_by(result, task, phone)
      }
    }
  }

  found = search.for_phone(state, worker, phone, limit)
  choose(state, worker, found, phone, limit) catch _ { return none }
}

// No task names a file twice, and files with the same hash have the same size.
spec fn has_sound_files(state: State) -> Bool {
  every id: Text {
    every other_id: Text {
      if state.tasks.row(id) is some(task) and state.tasks.row(other_id) is some(other) {
        offer.has_no_repeats(task.files) and single.sizes_agree(task.files, other.files)
      }
    }
  }
}

spec fn is_stored(state: State, one: Candidate) -> Bool {
  state.tasks.row(one.id) is some(task)
    and one.pay == task.pay
    and one.files == task.files
    and state.listed_bytes(one.id) == one.text_bytes
}

proof fn stored_tasks_add_up(state: State, made: Offer, chosen: [Candidate], phone: Phone) {
  require made.is_for(chosen, phone), every one in chosen { is_stored(state, one) }
  claim matches_store(state, made, phone)
}

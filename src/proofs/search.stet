// Terms for the search's claims about the stored tasks.
part of search

// If a task would make a pack by itself, so would one of these, which gains as much.
spec fn has_best_single(state: State, worker: Str, phone: Phone, ids: [Text]) -> Bool {
  every id: Text {
    if makes_a_pack(state, worker, phone, id) {
      any listed in ids {
        makes_a_pack(state, worker, phone, listed)
          and shortlist.gain(state, worker, phone, listed)
            >= shortlist.gain(state, worker, phone, id)
      }
    }
  }
}

spec fn makes_a_pack(state: State, worker: Str, phone: Phone, id: Str) -> Bool {
  access.is_open_to(state, worker, id)
    and state.candidate(id) is some(task)
    and single.makes_a_pack(task, phone)
}

// No task names a file twice, and files with the same hash have the same size.
pub spec fn has_sound_files(state: State) -> Bool {
  every id: Text {
    every other_id: Text {
      if state.tasks.row(id) is some(task) and state.tasks.row(other_id) is some(other) {
        offer.has_no_repeats(task.files) and single.sizes_agree(task.files, other.files)
      }
    }
  }
}

pub spec fn is_stored(state: State, one: Candidate) -> Bool {
  state.tasks.row(one.id) is some(task)
    and one.pay == task.pay
    and one.files == task.files
    and state.listed_bytes(one.id) == one.text_bytes
}

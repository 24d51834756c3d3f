// What the search and the planner prove together, in terms of the stored tasks.
part of packs

// If any waiting task would make a pack by itself, the phone is offered one that leaves its worker
// as much. This takes the two steps of `POST /packs`, with no change between them. It's here for
// its claim and for the search's tests, and the server doesn't call it.
pub fn search_and_choose(state: State, worker: Str, phone: Phone, limit: TaskLimit) -> Offer? {
  claim if has_sound_files(state) {
    every id: Text {
      if access.is_open_to(state, worker, id) and state.candidate(id) is some(task) {
        single.is_matched_by(result, task, phone)
      }
    }
  }

  found = search.find_tasks(state, worker, phone, limit)
  choose(state, worker, found, phone, limit) catch _ { return none }
}

proof fn stored_tasks_add_up(state: State, made: Offer, tasks: [Candidate], phone: Phone) {
  require planner.is_drawn_from(made, tasks, phone), every one in tasks { is_stored(state, one) }
  claim matches_store(state, made, phone)

  prove every chosen: List<Candidate> {
    if made.is_for(chosen, phone) and every one in chosen { is_stored(state, one) } {
      matches_store(state, made, phone)
    }
  } by {
    chosen_tasks_add_up(state, made, chosen, phone)
  }
}

proof fn chosen_tasks_add_up(state: State, made: Offer, chosen: [Candidate], phone: Phone) {
  require made.is_for(chosen, phone), every one in chosen { is_stored(state, one) }
  claim matches_store(state, made, phone)
}

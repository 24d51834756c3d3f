// Why the best single task is never dropped from the leaders by certain gain.
part of shortlist

const by_certain_gain = Int(Ranking.certain_gain)  // the position of those leaders

// The most that a task pays, in millionths of a kobo. Floats are exact up to here.
const max_gain = 100_000_000_000_000

spec fn has_true_gains(board: Leaders, state: State, worker: Str, phone: Phone) -> Bool {
  every entry in board.entries {
    is_worth(entry.score.0, gain(state, worker, phone, entry.id))
  }
}

spec fn is_worth(worth: F64, amount: Int) -> Bool {
  0 < amount <= max_gain and worth == F64(amount)
}

spec fn covers(board: Leaders, amount: Int) -> Bool {
  amount <= 0 or (amount <= max_gain and reaches(board.entries, F64(amount)))
}

spec fn reaches(entries: [Entry], worth: F64) -> Bool {
  any entry in entries { entry.score.0 >= worth }
}

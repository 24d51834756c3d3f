// How many tasks a worker's next pack may have. Each pack moves the limit that it was made under,
// so the limit reflects all of a worker's history, and their latest packs most.

pub const first_limit = 5
pub const max_limit = 200

// If no pack is found within a worker's limit, one may have this many tasks, to meet the margin.
pub const max_over_limit = 25

// It never falls below a newcomer's.
pub type TaskLimit = Int where first_limit <= it <= max_limit

// `given` and `answered` count the tasks of the last pack, which was made under `limit`. That pack
// may have been small for lack of work or of bytes, which isn't held against the worker. It may
// also have gone over the limit.
pub fn next_limit(limit: TaskLimit, given: Size, answered: Size) -> TaskLimit {
  claim if answered >= given { result >= limit } else { result < limit or result == first_limit }
  claim if answered == given == limit { result == min(2 * limit, 200) }
  claim result >= limit / 2

  if answered >= given { return max(limit, min(2 * given, max_limit)) }

  // One flat battery shouldn't undo weeks of finished packs.
  lowest = max(limit / 2, first_limit)
  max(limit * answered / given, lowest)
}

expect next_limit(5, 5, 5) == 10
expect next_limit(5, 8, 8) == 16
expect next_limit(10, 20, 15) == 7
expect next_limit(160, 160, 160) == 200
expect next_limit(40, 3, 3) == 40
expect next_limit(40, 40, 30) == 30
expect next_limit(40, 10, 9) == 36
expect next_limit(40, 40, 0) == 20
expect next_limit(5, 5, 0) == 5

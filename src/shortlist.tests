import ./offer { FileRef, Terms }
import ./task { Answer, Task }
import ./units { FileSize, Pay }

const terms = Terms {
  free_bytes: 5_000_000,
  allowance_bytes: 5_000_000,
  kobo_per_mb: 100,
  margin: 0,
}

// Adds a task that needs one file, and returns its id.
fn add(edit state: State, pay: Pay, sha256: Str, bytes: FileSize) -> Text {
  id = state.tasks.size().zero_pad(5)
  state.tasks.put(id, Task {
    job: "job",
    requester: "shop",
    pay,
    prompt: "?",
    files: [FileRef { sha256, bytes }],
  })

  id
}

fn listed_for(state: State, worker: Str, stored: [Text] = []) -> List<Text> {
  phone = Phone { terms, stored: Set.of(stored) }
  best_ids(state, worker, bars.against(state, worker), phone, 5)
}

test "a long queue of unsuitable tasks doesn't hide a good one" {
  var state = State {}
  for i in 0..1_000 {
    _ = add(edit state, 9_000, "too large {i}", 6_000_000)
    _ = add(edit state, 10, "pays too little {i}", 1_000_000)
  }

  good = add(edit state, 10, "stored", 9_000_000)
  expect listed_for(state, "amina", ["stored"]) == [good]
  expect listed_for(state, "shop", ["stored"]).is_empty()
}

test "tasks that share a file are listed together, however far apart they were posted" {
  var state = State {}
  for i in 0..2_500 {
    _ = add(edit state, 100, "catalog {(i % 500).zero_pad(3)}", 4_000_000)
  }

  ids = listed_for(state, "amina")
  expect ids.size < 500 and ["00000", "00500", "01000", "01500", "02000"].all(id => ids.has(id))
}

// Moves a task to a requester who bars Amina.
fn hide(edit state: State, id: Str) {
  task = Task { ..state.task(id), requester: "strict shop" }
  state.tasks.put(id, task)
  wrong = Answer { worker: "amina", pack: "pack", text: "yes", at: Moment.epoch() }
  check = Task { ..task, status: :answered(wrong), choices: ["yes", "no"], expected: "no" }
  for i in 0..3 { state.tasks.put("check {i}", check) }
}

test "a task that a bar hides doesn't share the cost of a file" {
  var state = State {}
  ids = List.filled_by(5, _ => add(edit state, 100, "catalog", 4_000_000))
  for id in ids[1..] { hide(edit state, id) }
  expect listed_for(state, "amina").is_empty()
  expect listed_for(state, "bello") == ids
}

test "tasks that a bar hides don't take the places of those that share a file" {
  var state = State {}
  posted =
    List.filled_by(5_000, i => add(edit state, 100, "catalog {(i % 500).zero_pad(3)}", 4_000_000))
  for id in posted[..2_500] { hide(edit state, id) }

  ids = listed_for(state, "amina")
  expect ["02500", "03000", "03500", "04000", "04500"].all(id => ids.has(id))
}

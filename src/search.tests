import ./offer { FileRef, Terms }
import ./task { Task }
import ./units { FileSize, Pay }

// Adds a job whose tasks share a catalog and each have a photo, and returns their ids.
fn add_job(
  edit state: State,
  count: Size,
  pay: Pay,
  catalog_bytes: FileSize = 0,
  photo_bytes: FileSize = 0,
) -> List<Text> {
  job = state.tasks.size().zero_pad(5)
  ids = List.filled_by(count, i => (state.tasks.size() + i).zero_pad(5))
  for id in ids {
    files: List<FileRef> = [
      FileRef { sha256: "catalog {job}", bytes: catalog_bytes },
      FileRef { sha256: id, bytes: photo_bytes },
    ]
    state.tasks.put(id, Task { job, requester: "shop", pay, prompt: "?", files })
  }

  ids
}

fn phone_with(bytes: Size, margin: Size) -> Phone {
  terms = Terms { free_bytes: bytes, allowance_bytes: bytes, kobo_per_mb: 50, margin }
  Phone { terms, stored: Set() }
}

test "a job's pack within the limit comes before any pack that's over it" {
  var state = State {}
  _ = add_job(edit state, 30, 100)
  _ = add_job(edit state, 1, 600, 500_000, 60_000)
  hidden = add_job(edit state, 8, 500, 1_500_000, 250_000)
  expect for_phone(state, "amina", phone_with(3_000_000, 2_300), 5)
    == Found { ids: hidden, task_limit: 5 }
}

test "a job is found though it takes all 25 tasks to pay for its catalog" {
  var state = State {}
  _ = add_job(edit state, 1, 10)
  oldest = add_job(edit state, 25, 200, 58_000_000)
  _ = add_job(edit state, 25, 200, 58_000_000)
  phone = phone_with(60_000_000, 2_000)
  expect for_phone(state, "amina", phone, 5)
    == Found { ids: oldest, task_limit: 5, may_go_over: true }
  expect for_phone(state, "shop", phone, 5).ids.is_empty()  // They're the shop's own.
}

test "a job that's alone is planned with the same tasks as when it's tried among others" {
  var state = State {}
  ids = add_job(edit state, 1_000, 500)
  expect for_phone(state, "amina", phone_with(1_000_000, 2_000), 5).ids == ids

  _ = add_job(edit state, 1, 10)
  expect candidates_in(state, "amina", Set(), ids[0]) == candidates(state, "amina", ids)
}

test "a job is still alone beside tasks that a bar hides" {
  var state = State {}
  hidden = add_job(edit state, 3, 500)
  ids = add_job(edit state, 3, 500)
  for id in hidden {
    state.tasks.put(id, Task { ..state.task(id), requester: "rival" })
  }

  expect lone_job(state, Set.of<Text>(["rival"])) == ids and lone_job(state, Set()) is none
}

// Queues of stored tasks, for the tests of the search and of the pack that's made from it.
import json
import ./offer { FileRef }
import ./state { State }
import ./task { Answer, AnswerText, Hold, Status, Task }

// Has Amina answer some checks that expect "no".
pub fn answer_checks(edit state: State, owner: Str, count: Size, text: AnswerText) {
  answer = Answer { worker: "amina", pack: "pack", text, at: Moment.epoch() }
  for _ in 0..count {
    state.tasks.put("check {state.tasks.size()}", Task {
      job: "checks",
      requester: owner,
      pay: 1,
      prompt: "?",
      files: [],
      status: :answered(answer),
      choices: ["yes", "no"],
      expected: "no",
    })
  }
}

// Drawn jobs share six catalogs, and a large one is longer than the shortlist.
pub type Catalog = Int where 0 <= it < 6
pub type Small = Int where 0 <= it <= 1_000

pub table JobSize | tasks: Size {
  one             | 1
  few             | 3
  large           | 420
}

pub type Standing = open | open_with_photos | own | barred | held | canceled
pub data DrawnJob { pay: Small, catalogs: Set<Catalog>, size: JobSize, standing: Standing }
pub type DrawnJobs = List<DrawnJob> where it.size <= 6

pub fn catalog(number: Catalog) -> FileRef {
  FileRef { sha256: number.zero_pad(64), bytes: number * number * 30_000 }
}

pub fn queue_of(jobs: [DrawnJob]) -> State {
  var state = State {}
  for number, job in jobs {
    status: Status = match job.standing {
      :open | :open_with_photos | :own | :barred => :waiting
      :held => :held(Hold { worker: "bello", pack: "pack", deadline: Moment.epoch() })
      :canceled => :canceled
    }

    for _ in 0..job.size.tasks {
      id = state.tasks.size().zero_pad(5)
      var files = job.catalogs.map(catalog)
      if job.standing is :open_with_photos { files.push(FileRef { sha256: id, bytes: 50_000 }) }
      owner = match job.standing {
        :own => "amina"
        :barred => "strict shop"
        else => "shop"
      }

      state.tasks.put(id, Task {
        job: "{number}",
        requester: owner,
        pay: job.pay + 1,
        prompt: "?",
        files,
        status,
      })
    }
  }

  answer_checks(edit state, "strict shop", 3, "yes")
  state
}

// The bytes of a pack of these tasks, and its pay less its data cost, as README.md counts them.
pub fn bytes_and_net(state: State, ids: [Text], stored: [Text], kobo_per_mb: Int) -> (Int, Int) {
  var bytes = 1_000, pay = 0, on_phone = Set.of(stored)
  for (id, task) in state.tasks.get_all(ids) {
    pay += task.pay
    bytes += json.encode(task.listing(id)).size + 1
    for file in task.files {
      if on_phone.add(file.sha256) { bytes += file.bytes + 1_000 }
    }
  }

  (bytes, pay - (bytes * kobo_per_mb).ceil_div(1_000_000))
}

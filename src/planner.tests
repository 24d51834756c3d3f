const roomy = Terms {
  free_bytes: 50_000_000,
  allowance_bytes: 50_000_000,
  kobo_per_mb: 100,
  margin: 0,
}

// Each file is a name and a size in kilobytes.
fn task(id: Str, pay: Pay, files: [(Str, u16)]) -> Candidate {
  Candidate {
    id,
    pay,
    text_bytes: 100,
    files: files.map(((sha256, kb)) => FileRef { sha256, bytes: Int(kb) * 1_000 }),
  }
}

fn planned(
  tasks: [Candidate],
  task_limit: Size,
  terms: Terms = roomy,
  stored: [Text] = [],
) -> Text {
  made = plan(tasks, Phone { terms, stored: Set.of(stored) }, task_limit) else return "nothing"
  made.task_ids.sorted().join(" ")
}

test "a task whose file is stored comes first, even if data is free" {
  terms = Terms { ..roomy, kobo_per_mb: each(0, 100) }
  tasks = [task("a", 500, [("x", 900)]), task("b", 500, [("y", 2_000)])]
  expect planned(tasks, 1, terms) == "a"
  expect planned(tasks, 1, terms, ["y"]) == "b"
}

test "tasks that share a file beat tasks that each have a smaller one" {
  tasks = [
    task("a", 500, [("x", 700)]),
    task("b", 500, [("shared", 1_000)]),
    task("c", 500, [("y", 700)]),
    task("d", 500, [("shared", 1_000)]),
  ]
  expect planned(tasks, 2) == "b d"
}

test "a large file is downloaded only if enough tasks pay for it" {
  tasks = ["a", "b", "c", "d"].map(id => task(id, 200, [("catalog", 5_000)]))
  expect planned(tasks, 2) == "nothing"
  expect planned(tasks, 3) == "a b c"
}

test "a group is passed over if too few of its tasks would fit to pay for their file" {
  bulky = ["a", "b", "c"].map(id => task(id, 900, [("large", 9_000), (id, 900)]))
  light = ["d", "e", "f"].map(id => task(id, 100, [("small", 2_500), (id, 10)]))
  expect planned(bulky + light, 3, Terms { ..roomy, free_bytes: 10_000_000 }) == "d e f"
}

test "a group isn't crowded out by one task with a smaller file" {
  terms = Terms {
    ..roomy,
    free_bytes: 5_000_000,
    kobo_per_mb: each(0, 100),
    margin: each(0, 2_000),
  }

  group = ["a", "b", "c", "d", "e"].map(id => task(id, 500, [("catalog", 4_500)]))
  expect planned([task("stray", 500, [("photo", 600)])] + group, 5, terms) == "a b c d e"
}

test "small tasks win when bytes are short, and well-paid ones when places are" {
  tasks = [
    task("big", 900, [("x", 990)]),
    task("b", 600, [("y", 400)]),
    task("c", 600, [("z", 400)]),
  ]
  terms = Terms { ..roomy, allowance_bytes: 1_000_000 }
  expect planned(tasks, 3, terms) == "b c"
  expect planned(tasks, 1, terms) == "big"
}

test "a task that costs more than it pays isn't added to a good pack" {
  expect planned([task("good", 900, []), task("bad", 50, [("x", 1_000)])], 2) == "good"
}

test "the smallest pack leaves out an early task that it turns out not to need" {
  group = ["a", "b", "c", "d"].map(id => task(id, 300, [("catalog", 3_000)]))
  phone = Phone { terms: Terms { ..roomy, margin: 590 }, stored: Set() }
  tasks = [task("stray", 280, [])] + group
  expect without_spares(tasks[..4], phone).map(one => one.id) == ["a", "b", "c"]
  expect plan_smallest(tasks, phone, 25)?.task_ids == ["a", "b", "c"]
}

test "the smallest pack has the fewest tasks, though more of them would leave more" {
  group = ["a", "b", "c", "d"].map(id => task(id, 400, [("catalog", 7_000)]))
  plain = ["e", "f", "g"].map(id => task(id, 220, []))
  phone = Phone { terms: Terms { ..roomy, margin: 600 }, stored: Set() }
  expect plan_smallest(group + plain, phone, 25)?.task_ids == ["e", "f", "g"]
}

test "no task is added once the margin is met, since it could lose what was gained" {
  group = ["a", "b", "c", "d"].map(id => task(id, 300, [("catalog", 5_000)]))
  lure = [task("e", 300, [("x", 4_000)]), task("too large", 300, [("x", 4_000), ("y", 60_000)])]
  phone = Phone { terms: Terms { ..roomy, margin: 690 }, stored: Set() }
  expect plan_smallest(group + lure, phone, 25)?.task_ids == ["a", "b", "c", "d"]
}

expect planned([], 5) == "nothing"

// Sketches draw on six files, so that tasks often share them.
type FileNumber = Int where 0 <= it < 6
type Small = Int where 0 <= it <= 1_000
data Sketch { pay: Small, files: Set<FileNumber> }

fn numbered(number: FileNumber) -> FileRef {
  FileRef { sha256: "{number}", bytes: number * number * 30_000 }
}

test "a pack adds up, repeats no task, and is no worse than any single task" (
  sketches: List<Sketch>,
  stored: List<FileNumber>,
  budget: Small,
  kobo_per_mb: Small,
  margin: u8,
  extra: FileNumber,
) {
  terms = Terms { ..roomy, allowance_bytes: budget * 2_000, kobo_per_mb, margin }
  phone = Phone { terms, stored: Set.of(stored.map(number => "{number}")) }
  tasks = List.filled_by(sketches.size, at => Candidate {
    ..task("{at}", sketches[at].pay + 1, []),
    files: sketches[at].files.map(numbered),
  })

  found = plan(tasks, phone, 1 + extra)
  for single in tasks.filter_map(one => offer.make([one], phone)) {
    expect found is some(made) and made.net() >= single.net()
  }

  made = found else return
  chosen = tasks.filter(one => made.task_ids.has(one.id))
  expect chosen.size == made.task_ids.size

  var bytes = 1_000 + 100 * chosen.size
  for number in 0..6 {
    file = numbered(number)
    if not stored.has(number) and chosen.any(one => one.files.has(file)) {
      bytes += file.bytes + 1_000
    }
  }

  expect bytes == made.download_bytes and bytes <= terms.allowance_bytes
  expect (chosen.sum(one => one.pay) - margin) * 1_000_000 >= bytes * kobo_per_mb
}

// Scores every task again before each choice.
fn plain_fill(tasks: [Candidate], phone: Phone, task_limit: Size, ranking: Ranking) -> List<Text> {
  var start = Start(tasks, phone.stored), room = Room(phone.terms, task_limit), ids = List<Text>()
  loop {
    var ceilings = List.filled(tasks.size, F64.infinity())
    at = best_of(start.left, edit ceilings, ranking, room, phone.terms.kobo_per_mb) else return ids
    taken = start.left[at].take() else panic("only a task that's left has a score")
    room = Room { tasks: room.tasks - 1, bytes: room.bytes - taken.new_bytes }
    ids.push(tasks[at].id)
    share_files(edit start.left, edit start.users, tasks, at)
  }
}

test "passing over tasks by their ceilings changes no choice" (
  sketches: [(Sketch, u8); 20],
  budget: Small,
  kobo_per_mb: Small,
  extra: u8,
) {
  terms = Terms { ..roomy, allowance_bytes: budget * 5_000, kobo_per_mb }
  phone = Phone { terms, stored: Set() }
  tasks = List.filled_by(sketches.size, at => {
    (sketch, photo_kb) = sketches[at]
    var one = task("{at}", sketch.pay + 1, [("photo {at}", photo_kb)])
    one.files.append(sketch.files.map(numbered))
    one
  })

  for ranking in Ranking.all {
    chosen = fill(tasks, Start(tasks, phone.stored), phone, 1 + Int(extra), ranking, :full)
    expect chosen.map(one => one.id) == plain_fill(tasks, phone, 1 + Int(extra), ranking)
  }
}

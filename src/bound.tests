import ./offer { FileRef, Terms }

// Sketches draw on eight files, so that some are shared and some aren't.
type FileNumber = Int where 0 <= it < 8
data Sketch { pay: u8, text_bytes: u8, files: Set<FileNumber>, is_chosen: Bool }

fn Sketch.task(self) -> Candidate {
  Candidate {
    id: "",
    pay: Int(@pay) + 100,
    text_bytes: Int(@text_bytes),
    files: @files.map(number => FileRef { sha256: "{number}", bytes: number * number * 30_000 }),
  }
}

fn terms_of(bytes: Size, margin: Size, kobo_per_mb: u8 = 50) -> Terms {
  Terms { free_bytes: bytes, allowance_bytes: bytes, kobo_per_mb, margin }
}

test "tasks that hold a pack are never ruled out, even with nothing to spare" (
  sketches: List<Sketch>,
  on_phone: Set<FileNumber>,
  kobo_per_mb: u8,
  spare_places: FileNumber,
) {
  stored = Set.of(on_phone.map(number => "{number}"))
  chosen = sketches.filter(one => one.is_chosen).map(one => one.task())
  roomy = terms_of(100_000_000, 0, kobo_per_mb)
  made = offer.make(chosen, Phone { terms: roomy, stored }) else return

  tight = Phone { terms: terms_of(made.download_bytes, made.net(), kobo_per_mb), stored }
  for tasks in [sketches.map(one => one.task()), chosen] {
    expect fewest_tasks(tasks, tight, chosen.size + spare_places) is some(fewest)
      and fewest <= chosen.size
  }
}

test "tasks with one catalog and equal photos are ruled out by a byte or a kobo" {
  tasks = List.filled_by(60, i => Candidate {
    id: "{i}",
    pay: 300,
    text_bytes: 100,
    files: [
      FileRef { sha256: "catalog", bytes: 3_000_000 },
      FileRef { sha256: "photo {i}", bytes: 60_000 },
    ],
  })

  // Eight of them take 3,490,800 bytes, which cost 175 kobo.
  expect fewest_tasks(tasks, Phone { terms: terms_of(3_490_800, 2_225), stored: Set() }, 25) == 8
  terms = each(terms_of(3_490_799, 2_225), terms_of(3_490_800, 2_226))
  expect fewest_tasks(tasks, Phone { terms, stored: Set() }, 25) is none
}

const catalog = FileRef { sha256: "catalog", bytes: 1_999_000 }

fn photo_check(id: Str) -> Candidate {
  Candidate { id, pay: 100, text_bytes: 50, files: [catalog, FileRef { sha256: id, bytes: 9_000 }] }
}

// Two photo checks just meet these. They take 2,021,100 bytes, which cost 101.055 kobo.
const tight = Terms {
  free_bytes: 2_021_100,
  allowance_bytes: 2_021_100,
  kobo_per_mb: 50,
  margin: 98,
}

fn offer_two(terms: Terms, take stored: Set<Text> = Set()) -> Offer? {
  make([photo_check("a"), photo_check("b")], Phone { terms, stored })
}

test "a shared file counts once, and the cost is rounded up" {
  expect offer_two(tight) is some(made)
    and made.downloads.map(file => file.sha256) == ["catalog", "a", "b"]
    and (made.download_bytes, made.pay, made.data_cost) == (2_021_100, 200, 102)
}

test "a stored file doesn't count" {
  expect offer_two(tight, Set.of([catalog.sha256]))?.download_bytes == 21_100
}

test "one byte or one kobo short is refused" {
  expect offer_two(Terms { ..tight, free_bytes: 2_021_099 }) is none
  expect offer_two(Terms { ..tight, allowance_bytes: 2_021_099 }) is none
  expect offer_two(Terms { ..tight, margin: 99 }) is none
}

test "an empty pack is refused, even if it's free" {
  expect make([], Phone { terms: Terms { ..tight, kobo_per_mb: 0, margin: 0 }, stored: Set() })
    is none
}

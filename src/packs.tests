import tasks
import server/scenarios { Reply, kill, move_clock, start, wait }
import ./scenes {
  Question, add_file, add_sized_file, ask, listed_ids, post_job, post_questions, requester, sign_up,
  task_ids, with_server,
}
import ./task { Answer, AnswerText, Startup, Status }

fn size_on_wire(reply: Reply) -> Int {
  "HTTP/1.1 201 Created\r\n\r\n".size + reply.header_text.size + reply.body.size
}

test "all that a phone receives fits in the bytes that it stated" with scenarios {
  (free, allowance) = each((35_000, 1_000_000), (1_000_000, 35_000))
  with_server(() => {
    (shop, amina) = (requester("shop", 100_000), sign_up("amina"))
    catalog = add_file(shop, "c".repeat(10_000))
    photos = ["1", "2", "3", "4"].map(n => add_file(shop, n.repeat(3_000)))
    prompt = "?" + "\u{1}".repeat(999)  // JSON makes this six times as long.
    asked = photos.map(photo => Question { prompt, files: [catalog, photo] })
    _ = post_questions(shop, asked, 2_000, choices: none)

    pack = ask(amina, free, allowance)
    expect task_ids(pack).size == 2 and pack.int_at("downloads.size") == 3
    files = List.filled_by(3, i => amina.get("/files/{pack.text_at("downloads.{i}.sha256")}"))
    expect files.sum(file => file.body.size) == 16_000
    expect size_on_wire(pack) + files.sum(size_on_wire) <= pack.int_at("download_bytes") <= 35_000
    expect amina.get("/files/{photos[3]}").status() == 404
  })
}

test "a phone gets the tasks whose file it has, and downloads nothing" with scenarios {
  with_server(() => {
    shop = requester("shop", 100_000)
    (rice, soap) = (add_file(shop, "rice"), add_file(shop, "soap"))
    for catalog in [rice, soap] { _ = post_job(shop, 5, 1_000, [catalog]) }

    pack = ask(sign_up("amina"), stored: [soap])
    expect task_ids(pack).size == 5
      and pack.json_at("downloads") == "[]"
      and not pack.contains(rice)
  })
}

test "a stray task doesn't crowd out a job whose catalog nearly fills the phone" with scenarios {
  with_server(() => {
    shop = requester("shop", 100_000)
    _ = post_job(shop, 20, 500, [add_file(shop, "c".repeat(270_000))])
    _ = post_job(shop, 1, 500, [add_file(shop, "p".repeat(50_000))])
    pack = ask(sign_up("amina"), free: 280_000)
    expect pack.status() == 201 and pack.int_at("pay_kobo") == 2_500
  })
}

test "a job that fits and pays isn't hidden by a bulkier one and a cheaper one" with scenarios {
  with_server(() => {
    shop = requester("shop", 100_000)
    for (pay, photo_bytes) in [(500, 10_000), (900, 45_000)] {
      photos = List.filled_by(5, i => add_file(shop, "{i}".repeat(photo_bytes)))
      _ = post_questions(shop, photos.map(photo => Question { files: [photo] }), pay, choices: none)
    }

    _ = post_job(shop, 5, 100)
    pack = ask(sign_up("amina"), free: 58_000)
    expect pack.status() == 201 and pack.int_at("pay_kobo") == 2_500
  })
}

// Posts a job whose tasks share a catalog, and each have a photo of their own. Returns their ids.
fn post_with_photos(
  shop: scenarios.TestClient,
  count: Size,
  pay: Int,
  catalog_bytes: Size,
  photo_bytes: Size,
) -> List<Text> {
  shared_file = add_sized_file(shop, "catalog", catalog_bytes)
  photos = List.filled_by(count, i => add_sized_file(shop, "photo {i}", photo_bytes))
  asked = photos.map(photo => Question { files: [shared_file, photo] })
  listed_ids(shop, post_questions(shop, asked, pay, choices: none))
}

test "a job that nearly fills the phone isn't hidden by one better-paid task" with scenarios {
  with_server(() => {
    shop = requester("shop", 100_000)
    ids = post_with_photos(shop, 8, 500, 1_500_000, 250_000)
    _ = post_with_photos(shop, 1, 600, 500_000, 60_000)
    pack = ask(sign_up("amina"), 3_000_000, 3_000_000)
    expect pack.status() == 201 and task_ids(pack) == ids[..5]
    expect pack.int_at("pay_kobo") == 2_500 and pack.int_at("data_cost_kobo") == 138
  })
}

test "a newcomer gets just enough cheap tasks to meet the margin, if they fit" with scenarios {
  with_server(() => {
    ids = post_with_photos(requester("shop", 100_000), 60, 300, 3_000_000, 60_000)
    amina = sign_up("amina")
    expect ask(amina, 3_450_000, 3_450_000).text_at("error") == "no_pack"

    pack = ask(amina, 20_000_000, 20_000_000)
    expect pack.status() == 201 and task_ids(pack) == ids[..8]
    expect pack.int_at("pay_kobo") == 2_400 and pack.int_at("data_cost_kobo") == 175

    _ = scenes.answer(amina, ids[..8])
    expect task_ids(ask(amina, 20_000_000, 20_000_000)).size == 16
  })
}

test "a pack goes over its worker's limit to 25 tasks, and no further" with scenarios {
  with_server(() => {
    (shop, amina) = (requester("shop", 100_000), sign_up("amina"))
    cheaper = post_job(shop, 60, 80).text_at("id")
    expect ask(amina).text_at("error") == "no_pack"

    _ = shop.post("/jobs/{cheaper}/cancel", "")
    _ = post_job(shop, 60, 81)
    pack = ask(amina)
    expect pack.status() == 201 and task_ids(pack).size == 25
  })
}

test "a pack goes over its worker's limit only if there's none within it" with scenarios {
  with_server(() => {
    shop = requester("shop", 100_000)
    for (count, pay) in [(60, 300), (2, 600)] { _ = post_job(shop, count, pay) }
    first = ask(sign_up("amina"))
    expect task_ids(first).size == 5 and first.int_at("pay_kobo") == 2 * 600 + 3 * 300
    second = ask(sign_up("bello"))
    expect second.status() == 201
    expect task_ids(second).size == 7 and second.int_at("pay_kobo") == 7 * 300
  })
}

test "newcomers who ask at once each get just enough cheap tasks, from any jobs" with scenarios {
  with_server(() => {
    shop = requester("shop", 100_000)
    for _ in 0..7 { _ = post_job(shop, 3, 300) }
    workers = [sign_up("amina"), sign_up("bello"), sign_up("chidi")]
    given = simulate(only: [], () => tasks.map_index(3, i => ask(workers[i]))).map(task_ids)
    expect given.all(ids => ids.size == 7) and Set.of(given.flat_map(ids => ids)).size == 21
  })
}

test "a file counts once, though a task names it twice and two requesters upload it"
    with scenarios {
  with_server(() => {
    for name in ["shop", "rival"] {
      shop = requester(name, 10_000)
      catalog = add_file(shop, "c".repeat(10_000))
      _ = post_job(shop, 1, 3_000, [catalog, catalog])
    }

    pack = ask(sign_up("amina"), allowance: 13_000)
    expect task_ids(pack).size == 2 and pack.int_at("downloads.size") == 1
    expect pack.int_at("tasks.0.files.size") == 1
  })
}

test "a pack has to pay the margin on top of the phone's own price of data" with scenarios {
  with_server(() => {
    (shop, amina) = (requester("shop", 100_000), sign_up("amina"))
    _ = post_job(shop, 2, 1_000)
    expect ask(amina).text_at("error") == "no_pack"  // Its data costs 1 kobo.

    kill()
    start(["MARGIN_KOBO=1999"])
    expect ask(amina, kobo_per_mb: 1_000).text_at("error") == "no_pack"
    expect ask(amina).int_at("data_cost_kobo") == 1
  })
}

test "the operator's price of data and time allowed reach the pack" with scenarios {
  with_server(() => {
    _ = post_job(requester("shop", 100_000), 5, 1_000)
    kill()
    start(["KOBO_PER_MB=1000000", "PACK_HOURS=3"])  // a kobo for each byte
    pack = ask(sign_up("amina"))
    expect pack.int_at("data_cost_kobo") == pack.int_at("download_bytes")
    expect pack.is_time_near("deadline", 3h)
  })
}

test "a worker has one pack at a time, and can fetch it again" with scenarios {
  with_server(() => {
    (shop, amina) = (requester("shop", 100_000), sign_up("amina"))
    job = post_job(shop, 12, 1_000).text_at("id")
    pack = ask(amina.with_header("idempotency-key", "k"))
    expect pack.is_time_near("deadline", 24h)
    expect ask(amina.with_header("idempotency-key", "k")).body == pack.body
    expect ask(amina).text_at("error") == "pack_open"
    expect amina.get("/packs/{pack.text_at("id")}").body == pack.body
    expect shop.get("/jobs/{job}").contains(`"waiting":7,"held":5`)
    expect ask(shop).text_at("error") == "no_pack"  // Nobody is given their own tasks.
  })
}

test "the smallest and largest reports are handled" with scenarios {
  with_server(() => {
    _ = post_job(requester("shop", 100_000), 5, 1_000)
    amina = sign_up("amina")
    expect ask(amina, -1).status() == 400 and ask(amina, stored: ["catalog"]).status() == 400
    expect ask(amina, 0, 0).text_at("error") == "no_pack"
    expect ask(amina, Int.max_value(), Int.max_value(), kobo_per_mb: 1_000_000).status() == 201
  })
}

test "a phone may ask 30 times a minute, and that doesn't stop another" with scenarios {
  with_server(() => {
    (amina, bello) = (sign_up("amina"), sign_up("bello"))
    for _ in 0..30 { expect ask(amina).text_at("error") == "no_pack" }
    expect ask(amina).status() == 429
    expect ask(bello).text_at("error") == "no_pack"

    wait(50s)
    expect ask(amina).status() == 429
    wait(15s)
    expect ask(amina).text_at("error") == "no_pack"
  })
}

test "phones that ask at once get different tasks, and one pack each" with scenarios {
  with_server(() => {
    _ = post_job(requester("shop", 100_000), 15, 1_000)
    workers = [sign_up("amina"), sign_up("bello")]
    replies = simulate(only: [], () => tasks.map_index(4, i => ask(workers[i % 2])))
    given = replies.filter(reply => reply.status() == 201).flat_map(task_ids)
    expect given.size == 10 and Set.of(given).size == 10
  })
}

test "packs grow as a worker finishes them, and shrink when they don't" with scenarios {
  with_server(() => {
    _ = post_job(requester("shop", 100_000), 100, 1_000)
    amina = sign_up("amina")
    for (size, done) in [(5, 5), (10, 10), (20, 14), (14, 0), (7, 0), (5, 5), (10, 10)] {
      ids = task_ids(ask(amina))
      expect ids.size == size
      _ = scenes.answer(amina, ids[..done])
      if done < size {
        move_clock(25h)
        wait(5s)
      }
    }

    expect task_ids(ask(sign_up("bello"))).size == 5
  })
}

test "a phone is told to ask again if its shortlist has gone to others" {
  terms = Terms { free_bytes: 9_000, allowance_bytes: 9_000, kobo_per_mb: 50, margin: 0 }
  phone = Phone { terms, stored: Set() }
  var state = State {}
  state.tasks.put("t", Task { job: "job", requester: "shop", pay: 100, prompt: "?", files: [] })
  found = search.for_phone(state, "amina", phone, 5)
  expect choose(state, "amina", found, phone, 5).task_ids == ["t"]

  hold = Hold { worker: "bello", pack: "pack", deadline: Moment.epoch() }
  state.tasks.put("t", Task { ..state.task("t"), status: :held(hold) })
  expect choose(state, "amina", found, phone, 5) fails e and "{e.text()}".contains("Ask again")
}

test "a phone asks again, and doesn't go over its limit, if the better-paid tasks have gone" {
  terms = Terms { free_bytes: 9_000, allowance_bytes: 9_000, kobo_per_mb: 0, margin: 100 }
  phone = Phone { terms, stored: Set() }
  var state = State {}
  for i, pay in [100] + List.filled(10, 10) {
    state.tasks.put("{i}", Task { job: "{pay}", requester: "shop", pay, prompt: "?", files: [] })
  }

  found = search.for_phone(state, "amina", phone, 5)
  state.tasks.put("0", Task { ..state.task("0"), status: :canceled })
  expect choose(state, "amina", found, phone, 5) fails e and "{e.text()}".contains("Ask again")
  expect search_and_choose(state, "amina", phone, 5)?.task_ids.size == 10
}

test "a pack is made at the pay that its tasks have after the search" {
  terms = Terms { free_bytes: 9_000, allowance_bytes: 9_000, kobo_per_mb: 0, margin: 50 }
  phone = Phone { terms, stored: Set() }
  var state = State {}
  state.tasks.put("t", Task { job: "job", requester: "shop", pay: 100, prompt: "?", files: [] })
  found = search.for_phone(state, "amina", phone, 5)
  state.tasks.put("t", state.task("t").repriced(50))
  expect choose(state, "amina", found, phone, 5).pay == 50

  state.tasks.put("t", state.task("t").repriced(49))
  expect choose(state, "amina", found, phone, 5) fails e and "{e.text()}".contains("Ask again")
}

test "a phone is told to ask again if its limit grew during the search" {
  terms = Terms { free_bytes: 90_000, allowance_bytes: 90_000, kobo_per_mb: 0, margin: 40 }
  phone = Phone { terms, stored: Set() }
  var state = State {}
  for i in 0..40 {
    state.tasks.put("{i}", Task { job: "job", requester: "shop", pay: 1, prompt: "?", files: [] })
  }

  expect choose(state, "amina", search.for_phone(state, "amina", phone, 20), phone, 40) fails e
    and "{e.text()}".contains("Ask again")
}

// Has Amina answer some checks that expect "no".
fn answer_checks(edit state: State, owner: Str, count: Size, text: AnswerText) {
  answer = Answer { worker: "amina", pack: "pack", text, at: Moment.epoch() }
  for _ in 0..count {
    state.tasks.put("check {state.tasks.size()}", Task {
      job: "checks",
      requester: owner,
      pay: 1,
      prompt: "?",
      files: [],
      status: :answered(answer),
      choices: ["yes", "no"],
      expected: "no",
    })
  }
}

test "a phone is told to ask again if a bar started or was lifted during the search" {
  terms = Terms { free_bytes: 9_000, allowance_bytes: 9_000, kobo_per_mb: 50, margin: 0 }
  phone = Phone { terms, stored: Set() }
  var state = State {}
  state.tasks.put("t", Task { job: "job", requester: "shop", pay: 100, prompt: "?", files: [] })
  before_bar = search.for_phone(state, "amina", phone, 5)
  answer_checks(edit state, "shop", 3, "yes")
  expect choose(state, "amina", before_bar, phone, 5) fails e and "{e.text()}".contains("Ask again")

  barred = search.for_phone(state, "amina", phone, 5)
  expect choose(state, "amina", barred, phone, 5) fails e
    and "{e.text()}".contains("No waiting work")
  answer_checks(edit state, "shop", 9, "no")
  expect choose(state, "amina", barred, phone, 5) fails e and "{e.text()}".contains("Ask again")
}

// Drawn jobs share six catalogs, and a large one is longer than the shortlist.
type Catalog = Int where 0 <= it < 6
type Small = Int where 0 <= it <= 1_000

table JobSize | tasks: Size {
  one         | 1
  few         | 3
  large       | 420
}

type Standing = open | open_with_photos | own | barred | held | canceled
data DrawnJob { pay: Small, catalogs: Set<Catalog>, size: JobSize, standing: Standing }
type DrawnJobs = List<DrawnJob> where it.size <= 6

fn catalog(number: Catalog) -> FileRef {
  FileRef { sha256: number.zero_pad(64), bytes: number * number * 30_000 }
}

fn queue_of(jobs: [DrawnJob]) -> State {
  var state = State {}
  for number, job in jobs {
    status: Status = match job.standing {
      :open | :open_with_photos | :own | :barred => :waiting
      :held => :held(Hold { worker: "bello", pack: "pack", deadline: Moment.epoch() })
      :canceled => :canceled
    }

    for _ in 0..job.size.tasks {
      id = state.tasks.size().zero_pad(5)
      var files = job.catalogs.map(catalog)
      if job.standing is :open_with_photos { files.push(FileRef { sha256: id, bytes: 50_000 }) }
      owner = match job.standing {
        :own => "amina"
        :barred => "strict shop"
        else => "shop"
      }

      state.tasks.put(id, Task {
        job: "{number}",
        requester: owner,
        pay: job.pay + 1,
        prompt: "?",
        files,
        status,
      })
    }
  }

  answer_checks(edit state, "strict shop", 3, "yes")
  state
}

// The bytes of a pack of these tasks, and its pay less its data cost, as README.md counts them.
fn bytes_and_net(state: State, ids: [Text], stored: [Text], kobo_per_mb: Int) -> (Int, Int) {
  var bytes = 1_000, pay = 0, on_phone = Set.of(stored)
  for (id, task) in state.tasks.get_all(ids) {
    pay += task.pay
    bytes += json.encode(task.listing(id)).size + 1
    for file in task.files {
      if on_phone.add(file.sha256) { bytes += file.bytes + 1_000 }
    }
  }

  (bytes, pay - (bytes * kobo_per_mb).ceil_div(1_000_000))
}

test "from any queue, a pack fits, pays, keeps the rules and is no worse than any one task" (
  jobs: DrawnJobs,
  catalogs: Set<Catalog>,
  free: Small,
  allowance: Small,
  kobo_per_mb: Small,
  margin: u8,
) {
  set_time_limit(120s)
  stored = catalogs.map(number => catalog(number).sha256)
  report = Report {
    free_bytes: free * 20_000,
    allowance_bytes: allowance * 20_000,
    stored_files: stored.filter_map(sha256 => Sha256.of(sha256)),
    kobo_per_mb,
  }

  budget = min(report.free_bytes, report.allowance_bytes)
  policy = Policy { margin, kobo_per_mb: 50, time_allowed: 24h, task_quota: 1, file_quota: 1 }

  before = queue_of(jobs)
  open = before.tasks.all()
    .keys()
    .filter(id => before.task(id).status is :waiting and before.task(id).requester == "shop")
  singles = open
    .map(id => bytes_and_net(before, [id], stored, kobo_per_mb))
    .filter(((size, gain)) => size <= budget and gain >= margin)

  var after = copy before, tx = saved_state.fake_tx("amina", Moment.epoch())
  with settings.Given = settings.give(policy),
      settings.Given = settings.give(Startup { at: Moment.epoch() }) {
    found = search.for_phone(before, "amina", report.phone(policy), 5)
    pack = give_pack(edit after, edit tx, report, found) catch refusal {
      expect singles.is_empty() and "{refusal.text()}".contains("No waiting work")
      return
    }

    saved_state.run_rules(before, after, edit tx)
    expect tx.broken_rule is none

    ids = pack.tasks.map(task => task.id)
    expect ids.size <= 25 and Set.of(ids).size == ids.size and ids.all(id => open.has(id))
    (bytes, net) = bytes_and_net(before, ids, stored, kobo_per_mb)
    expect pack.download_bytes == bytes and bytes <= budget
    expect pack.pay_kobo - pack.data_cost_kobo == net and net >= margin
    expect singles.all(((_, gain)) => gain <= net)

    // A pack is over the limit only if it needs every one of its tasks.
    for spare in ids.filter(_ => ids.size > 5) {
      expect singles.is_empty()
      expect bytes_and_net(before, ids.filter(id => id != spare), stored, kobo_per_mb).1 < margin
    }

    // A place is left empty only if no shortlisted task would both fit and leave the worker more.
    for other in found.ids.filter(id => ids.size < 5 and not ids.has(id)) {
      (more_bytes, more_net) = bytes_and_net(before, ids + [other], stored, kobo_per_mb)
      expect more_bytes > budget or more_net <= net
    }
  }
}

test "a barred worker's search goes as if that requester's tasks weren't waiting" (
  jobs: DrawnJobs,
  hidden: DrawnJob,
  free: Small,
  kobo_per_mb: Small,
  margin: u8,
) {
  set_time_limit(120s)
  queue = queue_of([DrawnJob { ..hidden, standing: :barred }] + jobs)
  var without = copy queue
  for id in queue.tasks.all().keys() {
    if queue.task(id).requester == "strict shop" { without.tasks.remove(id) }
  }

  terms = Terms { free_bytes: free * 20_000, allowance_bytes: 20_000_000, kobo_per_mb, margin }
  phone = Phone { terms, stored: Set() }
  found = search.for_phone(queue, "amina", phone, 5)
  expect Found { ..found, barred_by: Set() } == search.for_phone(without, "amina", phone, 5)
  expect search_and_choose(queue, "amina", phone, 5)
    == search_and_choose(without, "amina", phone, 5)
}

// Each of its tasks has a photo of its own, and all of them share a catalog. Larger photos pay
// more, so that no job is best in every way.
data EvenJob { base_pay: u8, photo_kb: u8, catalog_kb: u8? }

fn even_queue(jobs: [EvenJob], tasks_in_each: Size) -> State {
  var state = State {}
  for number, job in jobs {
    for _ in 0..tasks_in_each {
      id = state.tasks.size().zero_pad(5)
      state.tasks.put(id, Task {
        job: "{number}",
        requester: "shop",
        pay: 1 + Int(job.base_pay) + 2 * Int(job.photo_kb),
        prompt: "?",
        files: [
          FileRef { sha256: "catalog {number}", bytes: Int(job.catalog_kb else 0) * 1_000 },
          FileRef { sha256: id, bytes: Int(job.photo_kb) * 1_000 },
        ],
      })
    }
  }

  state
}

test "where each job could fill a pack, a mix is no worse than any one job" (
  jobs: [EvenJob; 6],
  kobo_per_mb: Small,
) {
  set_time_limit(120s)
  state = even_queue(jobs, 5)
  for budget in 100_000..=1_000_000 by 50_000 {
    var best = 0
    for ids in state.tasks.all().keys().chunks(5) {
      for count in 1..=5 {
        (bytes, net) = bytes_and_net(state, ids[..count], [], kobo_per_mb)
        if bytes <= budget { best = max(best, net) }
      }
    }

    if best == 0 { continue }
    terms = Terms { free_bytes: budget, allowance_bytes: budget, kobo_per_mb, margin: best }
    found = search_and_choose(state, "amina", Phone { terms, stored: Set() }, 5)
    expect found is some(made) and made.net() >= best and made.task_ids.size <= 5
  }
}

// A job has a few kinds of task, and any number of each. Its catalogs may be other jobs' too.
data Kind { catalog: Catalog?, photo_kb: u8 }
type Kinds = List<Kind> where 1 <= it.size <= 3
type Copies = Int where 1 <= it <= 12
data UnevenJob { base_pay: u8, kinds: Kinds, copies: Copies }

// A job's tasks have the same ids whether or not the others are there.
fn add_uneven_job(edit state: State, number: Size, job: UnevenJob) {
  for i in 0..job.kinds.size * job.copies {
    (id, kind) = ("{number}-{i.zero_pad(2)}", job.kinds[i % job.kinds.size])
    var files: List<FileRef> = [FileRef { sha256: id, bytes: Int(kind.photo_kb) * 1_000 }]
    if kind.catalog is some(shared_file) { files.push(catalog(shared_file)) }
    pay = 200 + Int(job.base_pay)
    state.tasks.put(id, Task { job: "{number}", requester: "shop", pay, prompt: "?", files })
  }
}

fn pack_from(state: State, terms: Terms, limit: TaskLimit) -> Offer? {
  search_and_choose(state, "amina", Phone { terms, stored: Set() }, limit)
}

test "if one job alone would give a pack, so does any queue that it's in" (
  jobs: [UnevenJob; 3],
  kobo_per_mb: Small,
) {
  set_time_limit(120s)
  var queue = State {}
  for number, job in jobs { add_uneven_job(edit queue, number, job) }

  for number, job in jobs {
    var alone = State {}
    add_uneven_job(edit alone, number, job)
    for budget in 200_000..=2_000_000 by 200_000 {
      easy = Terms { free_bytes: budget, allowance_bytes: budget, kobo_per_mb, margin: 0 }
      for places in [5, 25] {
        best = pack_from(alone, easy, places) else continue

        // The phone and the margin leave nothing to spare, so that no worse pack will do.
        tight = Terms { ..easy, free_bytes: best.download_bytes, margin: best.net() }
        by_itself = pack_from(alone, tight, 5) else continue
        most = if by_itself.task_ids.size <= 5 { 5 } else { 25 }
        expect pack_from(queue, tight, 5) is some(made) and made.task_ids.size <= most
      }
    }
  }
}

type SmallLimit = Int where 5 <= it <= 28
data OneJobPack { tasks: Int, bytes: Int, net: Int }

test "a pack goes over its limit when it has to, and by no more than the margin needs" (
  jobs: [EvenJob; 3],
  limit: SmallLimit,
  kobo_per_mb: Small,
) {
  set_time_limit(120s)
  state = even_queue(jobs, 30)

  // A job's tasks are alike, so these are all of the packs that one job could make.
  var options = List<OneJobPack>()
  for ids in state.tasks.all().keys().chunks(30) {
    for tasks in 1..=30 {
      (bytes, net) = bytes_and_net(state, ids[..tasks], [], kobo_per_mb)
      options.push(OneJobPack { tasks, bytes, net })
    }
  }

  for option in options {
    (budget, margin) = (option.bytes, max(option.net, 0))
    possible = options.filter(one => one.bytes <= budget and one.net >= margin)
    terms = Terms { free_bytes: budget, allowance_bytes: budget, kobo_per_mb, margin }
    found = pack_from(state, terms, limit)
    if possible.any(one => one.tasks <= max(limit, 25)) { expect found is not none }

    ids = found?.task_ids else continue
    if ids.size <= limit { continue }
    expect ids.size <= 25 and possible.all(one => one.tasks > limit)
    for spare in ids {
      expect bytes_and_net(state, ids.filter(id => id != spare), [], kobo_per_mb).1 < margin
    }
  }
}

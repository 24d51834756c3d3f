import ./offer { FileRef, Offer, Terms }
import ./packs { search_and_choose }
import ./queues { Catalog, DrawnJob, DrawnJobs, Small, bytes_and_net, catalog, queue_of }
import ./task { Task }
import ./units { FileSize, Pay }

// Adds a job whose tasks share a catalog and each have a photo, and returns their ids.
fn add_job(
  edit state: State,
  count: Size,
  pay: Pay,
  catalog_bytes: FileSize = 0,
  photo_bytes: FileSize = 0,
) -> List<Text> {
  job = state.tasks.size().zero_pad(5)
  ids = List.filled_by(count, i => (state.tasks.size() + i).zero_pad(5))
  for id in ids {
    files: List<FileRef> = [
      FileRef { sha256: "catalog {job}", bytes: catalog_bytes },
      FileRef { sha256: id, bytes: photo_bytes },
    ]
    state.tasks.put(id, Task { job, requester: "shop", pay, prompt: "?", files })
  }

  ids
}

fn phone_with(bytes: Size, margin: Size) -> Phone {
  terms = Terms { free_bytes: bytes, allowance_bytes: bytes, kobo_per_mb: 50, margin }
  Phone { terms, stored: Set() }
}

test "a job's pack within the limit comes before any pack that's over it" {
  var state = State {}
  _ = add_job(edit state, 30, 100)
  _ = add_job(edit state, 1, 600, 500_000, 60_000)
  hidden = add_job(edit state, 8, 500, 1_500_000, 250_000)
  expect find_tasks(state, "amina", phone_with(3_000_000, 2_300), 5)
    == Found { ids: hidden, task_limit: 5 }
}

test "a job is found though it takes all 25 tasks to pay for its catalog" {
  var state = State {}
  _ = add_job(edit state, 1, 10)
  oldest = add_job(edit state, 25, 200, 58_000_000)
  _ = add_job(edit state, 25, 200, 58_000_000)
  phone = phone_with(60_000_000, 2_000)
  expect find_tasks(state, "amina", phone, 5)
    == Found { ids: oldest, task_limit: 5, may_go_over: true }
  expect find_tasks(state, "shop", phone, 5).ids.is_empty()  // They're the shop's own.
}

test "a job that's alone is planned with the same tasks as when it's tried among others" {
  var state = State {}
  ids = add_job(edit state, 1_000, 500)
  expect find_tasks(state, "amina", phone_with(1_000_000, 2_000), 5).ids == ids

  _ = add_job(edit state, 1, 10)
  expect candidates_in(state, "amina", Set(), ids[0]) == candidates(state, "amina", Set(), ids)
}

test "a job is still alone beside tasks that a bar hides" {
  var state = State {}
  hidden = add_job(edit state, 3, 500)
  ids = add_job(edit state, 3, 500)
  for id in hidden {
    state.tasks.put(id, Task { ..state.task(id), requester: "rival" })
  }

  expect lone_job(state, Set.of<Text>(["rival"])) == ids and lone_job(state, Set()) is none
}

test "a barred worker's search goes as if that requester's tasks weren't waiting" (
  jobs: DrawnJobs,
  hidden: DrawnJob,
  free: Small,
  kobo_per_mb: Small,
  margin: u8,
) {
  set_time_limit(120s)
  queue = queue_of([DrawnJob { ..hidden, standing: :barred }] + jobs)
  var without = copy queue
  for id in queue.tasks.all().keys() {
    if queue.task(id).requester == "strict shop" { without.tasks.remove(id) }
  }

  terms = Terms { free_bytes: free * 20_000, allowance_bytes: 20_000_000, kobo_per_mb, margin }
  phone = Phone { terms, stored: Set() }
  found = find_tasks(queue, "amina", phone, 5)
  expect Found { ..found, barred_by: Set() } == find_tasks(without, "amina", phone, 5)
  expect search_and_choose(queue, "amina", phone, 5)
    == search_and_choose(without, "amina", phone, 5)
}

// Each of its tasks has a photo of its own, and all of them share a catalog. Larger photos pay
// more, so that no job is best in every way.
data EvenJob { base_pay: u8, photo_kb: u8, catalog_kb: u8? }

fn even_queue(jobs: [EvenJob], tasks_in_each: Size) -> State {
  var state = State {}
  for job in jobs {
    pay = 1 + Int(job.base_pay) + 2 * Int(job.photo_kb)
    (catalog_bytes, photo_bytes) = (Int(job.catalog_kb else 0) * 1_000, Int(job.photo_kb) * 1_000)
    _ = add_job(edit state, tasks_in_each, pay, catalog_bytes, photo_bytes)
  }

  state
}

fn pack_from(state: State, terms: Terms, limit: TaskLimit) -> Offer? {
  search_and_choose(state, "amina", Phone { terms, stored: Set() }, limit)
}

test "where each job could fill a pack, a mix is no worse than any one job" (
  jobs: [EvenJob; 6],
  kobo_per_mb: Small,
) {
  set_time_limit(120s)
  state = even_queue(jobs, 5)
  for budget in 100_000..=1_000_000 by 50_000 {
    var best = 0
    for ids in state.tasks.all().keys().chunks(5) {
      for count in 1..=5 {
        (bytes, net) = bytes_and_net(state, ids[..count], [], kobo_per_mb)
        if bytes <= budget { best = max(best, net) }
      }
    }

    if best == 0 { continue }
    terms = Terms { free_bytes: budget, allowance_bytes: budget, kobo_per_mb, margin: best }
    found = pack_from(state, terms, 5)
    expect found is some(made) and made.net() >= best and made.task_ids.size <= 5
  }
}

// A job has a few kinds of task, and any number of each. Its catalogs may be other jobs' too.
data Kind { catalog: Catalog?, photo_kb: u8 }
type Kinds = List<Kind> where 1 <= it.size <= 3
type Copies = Int where 1 <= it <= 12
data UnevenJob { base_pay: u8, kinds: Kinds, copies: Copies }

// A job's tasks have the same ids whether or not the others are there.
fn add_uneven_job(edit state: State, number: Size, job: UnevenJob) {
  for i in 0..job.kinds.size * job.copies {
    (id, kind) = ("{number}-{i.zero_pad(2)}", job.kinds[i % job.kinds.size])
    var files: List<FileRef> = [FileRef { sha256: id, bytes: Int(kind.photo_kb) * 1_000 }]
    if kind.catalog is some(shared_file) { files.push(catalog(shared_file)) }
    pay = 200 + Int(job.base_pay)
    state.tasks.put(id, Task { job: "{number}", requester: "shop", pay, prompt: "?", files })
  }
}

test "if one job alone would give a pack, so does any queue that it's in" (
  jobs: [UnevenJob; 3],
  kobo_per_mb: Small,
) {
  set_time_limit(120s)
  var queue = State {}
  for number, job in jobs { add_uneven_job(edit queue, number, job) }

  for number, job in jobs {
    var alone = State {}
    add_uneven_job(edit alone, number, job)
    for budget in 200_000..=2_000_000 by 200_000 {
      easy = Terms { free_bytes: budget, allowance_bytes: budget, kobo_per_mb, margin: 0 }
      for places in [5, 25] {
        best = pack_from(alone, easy, places) else continue

        // The phone and the margin leave nothing to spare, so that no worse pack will do.
        tight = Terms { ..easy, free_bytes: best.download_bytes, margin: best.net() }
        by_itself = pack_from(alone, tight, 5) else continue
        most = if by_itself.task_ids.size <= 5 { 5 } else { 25 }
        expect pack_from(queue, tight, 5) is some(made) and made.task_ids.size <= most
      }
    }
  }
}

type SmallLimit = Int where 5 <= it <= 28
data OneJobPack { tasks: Int, bytes: Int, net: Int }

test "a pack goes over its limit when it has to, and by no more than the margin needs" (
  jobs: [EvenJob; 3],
  limit: SmallLimit,
  kobo_per_mb: Small,
) {
  set_time_limit(120s)
  state = even_queue(jobs, 30)

  // A job's tasks are alike, so these are all of the packs that one job could make.
  var options = List<OneJobPack>()
  for ids in state.tasks.all().keys().chunks(30) {
    for tasks in 1..=30 {
      (bytes, net) = bytes_and_net(state, ids[..tasks], [], kobo_per_mb)
      options.push(OneJobPack { tasks, bytes, net })
    }
  }

  for option in options {
    (budget, margin) = (option.bytes, max(option.net, 0))
    possible = options.filter(one => one.bytes <= budget and one.net >= margin)
    terms = Terms { free_bytes: budget, allowance_bytes: budget, kobo_per_mb, margin }
    found = pack_from(state, terms, limit)
    if possible.any(one => one.tasks <= max(limit, 25)) { expect found is not none }

    ids = found?.task_ids else continue
    if ids.size <= limit { continue }
    expect ids.size <= 25 and possible.all(one => one.tasks > limit)
    for spare in ids {
      expect bytes_and_net(state, ids.filter(id => id != spare), [], kobo_per_mb).1 < margin
    }
  }
}

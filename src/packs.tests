// Tests of the step that turns what a search found into a pack. See also pack_scenes.tests.
import ./queues { Catalog, DrawnJobs, Small, answer_checks, bytes_and_net, catalog, queue_of }
import ./task { Startup }
import ./units { Pay }

// Amina's request for a pack, in its two steps, so that a test can change the queue between them.
data Asking { state: State, phone: Phone }

// The shop has a task waiting at each of these pays, with its position as its id. Tasks that pay
// the same are one job. Data is free, and they all fit.
fn Asking.new(pays: [Pay], margin: Kobo) -> Asking {
  var state = State {}
  for i, pay in pays {
    state.tasks.put("{i}", Task { job: "{pay}", requester: "shop", pay, prompt: "?", files: [] })
  }

  terms = Terms { free_bytes: 90_000, allowance_bytes: 90_000, kobo_per_mb: 0, margin }
  Asking { state, phone: Phone { terms, stored: Set() } }
}

fn Asking.search(self, limit: TaskLimit = 5) -> Found {
  search.find_tasks(@state, "amina", @phone, limit)
}

fn Asking.choose(self, found: Found, limit: TaskLimit = 5) -> Offer {
  choose(@state, "amina", found, @phone, limit)
}

fn Asking.is_told(self, words: Str, found: Found, limit: TaskLimit = 5) -> Bool {
  _ = @choose(found, limit) catch refusal { return "{refusal.text()}".contains(words) }
  false
}

test "a phone is told to ask again if its shortlist has gone to others" {
  var asking = Asking([100], margin: 0)
  found = asking.search()
  expect asking.choose(found).task_ids == ["0"]

  hold = Hold { worker: "bello", pack: "pack", deadline: Moment.epoch() }
  asking.state.tasks.put("0", Task { ..asking.state.task("0"), status: :held(hold) })
  expect asking.is_told("Ask again", found)
}

test "a phone asks again, and doesn't go over its limit, if the better-paid tasks have gone" {
  var asking = Asking([100] + List.filled<Pay>(10, 10), margin: 100)
  found = asking.search()
  asking.state.tasks.put("0", Task { ..asking.state.task("0"), status: :canceled })
  expect asking.is_told("Ask again", found)
  expect asking.choose(asking.search()).task_ids.size == 10
}

test "a pack is made at the pay that its tasks have after the search" {
  var asking = Asking([100], margin: 50)
  found = asking.search()
  asking.state.tasks.put("0", asking.state.task("0").repriced(50))
  expect asking.choose(found).pay == 50

  asking.state.tasks.put("0", asking.state.task("0").repriced(49))
  expect asking.is_told("Ask again", found)
}

test "a phone is told to ask again if its limit grew during the search" {
  asking = Asking(List.filled<Pay>(40, 1), margin: 40)
  expect asking.is_told("Ask again", asking.search(limit: 20), limit: 40)
}

test "a phone is told to ask again if a bar started or was lifted during the search" {
  var asking = Asking([100], margin: 0)
  before_bar = asking.search()
  answer_checks(edit asking.state, "shop", 3, "yes")
  expect asking.is_told("Ask again", before_bar)

  barred = asking.search()
  expect asking.is_told("No waiting work", barred)
  answer_checks(edit asking.state, "shop", 9, "no")
  expect asking.is_told("Ask again", barred)
}

test "from any queue, a pack fits, pays, keeps the rules and is no worse than any one task" (
  jobs: DrawnJobs,
  catalogs: Set<Catalog>,
  free: Small,
  allowance: Small,
  kobo_per_mb: Small,
  margin: u8,
) {
  set_time_limit(120s)
  stored = catalogs.map(number => catalog(number).sha256)
  report = Report {
    free_bytes: free * 20_000,
    allowance_bytes: allowance * 20_000,
    stored_files: stored.filter_map(sha256 => Sha256.of(sha256)),
    kobo_per_mb,
  }

  budget = min(report.free_bytes, report.allowance_bytes)
  policy = Policy { margin, kobo_per_mb: 50, time_allowed: 24h, task_quota: 1, file_quota: 1 }

  before = queue_of(jobs)
  open = before.tasks.all()
    .keys()
    .filter(id => before.task(id).status is :waiting and before.task(id).requester == "shop")
  singles = open
    .map(id => bytes_and_net(before, [id], stored, kobo_per_mb))
    .filter(((size, gain)) => size <= budget and gain >= margin)

  var after = copy before, tx = saved_state.fake_tx("amina", Moment.epoch())
  with settings.Given = settings.give(policy),
      settings.Given = settings.give(Startup { at: Moment.epoch() }) {
    found = search.find_tasks(before, "amina", report.phone(policy), 5)
    pack = give_pack(edit after, edit tx, report, found) catch refusal {
      expect singles.is_empty() and "{refusal.text()}".contains("No waiting work")
      return
    }

    saved_state.run_rules(before, after, edit tx)
    expect tx.broken_rule is none

    ids = pack.tasks.map(task => task.id)
    expect ids.size <= 25 and Set.of(ids).size == ids.size and ids.all(id => open.has(id))
    (bytes, net) = bytes_and_net(before, ids, stored, kobo_per_mb)
    expect pack.download_bytes == bytes and bytes <= budget
    expect pack.pay_kobo - pack.data_cost_kobo == net and net >= margin
    expect singles.all(((_, gain)) => gain <= net)

    // A pack is over the limit only if it needs every one of its tasks.
    for spare in ids.filter(_ => ids.size > 5) {
      expect singles.is_empty()
      expect bytes_and_net(before, ids.filter(id => id != spare), stored, kobo_per_mb).1 < margin
    }

    // A place is left empty only if no shortlisted task would both fit and leave the worker more.
    for other in found.ids.filter(id => ids.size < 5 and not ids.has(id)) {
      (more_bytes, more_net) = bytes_and_net(before, ids + [other], stored, kobo_per_mb)
      expect more_bytes > budget or more_net <= net
    }
  }
}

// Tests of the step that turns what a search found into a pack. The scenes are in
// pack_scenes.tests.
import ./queues { Catalog, DrawnJobs, Small, answer_checks, bytes_and_net, catalog, queue_of }
import ./task { Startup }

test "a phone is told to ask again if its shortlist has gone to others" {
  terms = Terms { free_bytes: 9_000, allowance_bytes: 9_000, kobo_per_mb: 50, margin: 0 }
  phone = Phone { terms, stored: Set() }
  var state = State {}
  state.tasks.put("t", Task { job: "job", requester: "shop", pay: 100, prompt: "?", files: [] })
  found = search.for_phone(state, "amina", phone, 5)
  expect choose(state, "amina", found, phone, 5).task_ids == ["t"]

  hold = Hold { worker: "bello", pack: "pack", deadline: Moment.epoch() }
  state.tasks.put("t", Task { ..state.task("t"), status: :held(hold) })
  expect choose(state, "amina", found, phone, 5) fails e and "{e.text()}".contains("Ask again")
}

test "a phone asks again, and doesn't go over its limit, if the better-paid tasks have gone" {
  terms = Terms { free_bytes: 9_000, allowance_bytes: 9_000, kobo_per_mb: 0, margin: 100 }
  phone = Phone { terms, stored: Set() }
  var state = State {}
  for i, pay in [100] + List.filled(10, 10) {
    state.tasks.put("{i}", Task { job: "{pay}", requester: "shop", pay, prompt: "?", files: [] })
  }

  found = search.for_phone(state, "amina", phone, 5)
  state.tasks.put("0", Task { ..state.task("0"), status: :canceled })
  expect choose(state, "amina", found, phone, 5) fails e and "{e.text()}".contains("Ask again")
  expect search_and_choose(state, "amina", phone, 5)?.task_ids.size == 10
}

test "a pack is made at the pay that its tasks have after the search" {
  terms = Terms { free_bytes: 9_000, allowance_bytes: 9_000, kobo_per_mb: 0, margin: 50 }
  phone = Phone { terms, stored: Set() }
  var state = State {}
  state.tasks.put("t", Task { job: "job", requester: "shop", pay: 100, prompt: "?", files: [] })
  found = search.for_phone(state, "amina", phone, 5)
  state.tasks.put("t", state.task("t").repriced(50))
  expect choose(state, "amina", found, phone, 5).pay == 50

  state.tasks.put("t", state.task("t").repriced(49))
  expect choose(state, "amina", found, phone, 5) fails e and "{e.text()}".contains("Ask again")
}

test "a phone is told to ask again if its limit grew during the search" {
  terms = Terms { free_bytes: 90_000, allowance_bytes: 90_000, kobo_per_mb: 0, margin: 40 }
  phone = Phone { terms, stored: Set() }
  var state = State {}
  for i in 0..40 {
    state.tasks.put("{i}", Task { job: "job", requester: "shop", pay: 1, prompt: "?", files: [] })
  }

  expect choose(state, "amina", search.for_phone(state, "amina", phone, 20), phone, 40) fails e
    and "{e.text()}".contains("Ask again")
}

test "a phone is told to ask again if a bar started or was lifted during the search" {
  terms = Terms { free_bytes: 9_000, allowance_bytes: 9_000, kobo_per_mb: 50, margin: 0 }
  phone = Phone { terms, stored: Set() }
  var state = State {}
  state.tasks.put("t", Task { job: "job", requester: "shop", pay: 100, prompt: "?", files: [] })
  before_bar = search.for_phone(state, "amina", phone, 5)
  answer_checks(edit state, "shop", 3, "yes")
  expect choose(state, "amina", before_bar, phone, 5) fails e and "{e.text()}".contains("Ask again")

  barred = search.for_phone(state, "amina", phone, 5)
  expect choose(state, "amina", barred, phone, 5) fails e
    and "{e.text()}".contains("No waiting work")
  answer_checks(edit state, "shop", 9, "no")
  expect choose(state, "amina", barred, phone, 5) fails e and "{e.text()}".contains("Ask again")
}

test "from any queue, a pack fits, pays, keeps the rules and is no worse than any one task" (
  jobs: DrawnJobs,
  catalogs: Set<Catalog>,
  free: Small,
  allowance: Small,
  kobo_per_mb: Small,
  margin: u8,
) {
  set_time_limit(120s)
  stored = catalogs.map(number => catalog(number).sha256)
  report = Report {
    free_bytes: free * 20_000,
    allowance_bytes: allowance * 20_000,
    stored_files: stored.filter_map(sha256 => Sha256.of(sha256)),
    kobo_per_mb,
  }

  budget = min(report.free_bytes, report.allowance_bytes)
  policy = Policy { margin, kobo_per_mb: 50, time_allowed: 24h, task_quota: 1, file_quota: 1 }

  before = queue_of(jobs)
  open = before.tasks.all()
    .keys()
    .filter(id => before.task(id).status is :waiting and before.task(id).requester == "shop")
  singles = open
    .map(id => bytes_and_net(before, [id], stored, kobo_per_mb))
    .filter(((size, gain)) => size <= budget and gain >= margin)

  var after = copy before, tx = saved_state.fake_tx("amina", Moment.epoch())
  with settings.Given = settings.give(policy),
      settings.Given = settings.give(Startup { at: Moment.epoch() }) {
    found = search.for_phone(before, "amina", report.phone(policy), 5)
    pack = give_pack(edit after, edit tx, report, found) catch refusal {
      expect singles.is_empty() and "{refusal.text()}".contains("No waiting work")
      return
    }

    saved_state.run_rules(before, after, edit tx)
    expect tx.broken_rule is none

    ids = pack.tasks.map(task => task.id)
    expect ids.size <= 25 and Set.of(ids).size == ids.size and ids.all(id => open.has(id))
    (bytes, net) = bytes_and_net(before, ids, stored, kobo_per_mb)
    expect pack.download_bytes == bytes and bytes <= budget
    expect pack.pay_kobo - pack.data_cost_kobo == net and net >= margin
    expect singles.all(((_, gain)) => gain <= net)

    // A pack is over the limit only if it needs every one of its tasks.
    for spare in ids.filter(_ => ids.size > 5) {
      expect singles.is_empty()
      expect bytes_and_net(before, ids.filter(id => id != spare), stored, kobo_per_mb).1 < margin
    }

    // A place is left empty only if no shortlisted task would both fit and leave the worker more.
    for other in found.ids.filter(id => ids.size < 5 and not ids.has(id)) {
      (more_bytes, more_net) = bytes_and_net(before, ids + [other], stored, kobo_per_mb)
      expect more_bytes > budget or more_net <= net
    }
  }
}

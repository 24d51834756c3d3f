import tasks
import server/scenarios { move_clock, start, wait }
import ./scenes {
  answer, ask, balance, checks, listed_ids, listed_pay, post_job, post_questions, questions,
  redo_job, requester, set_pay, sign_up, task_ids, transfer, with_server,
}

test "canceling refunds what's waiting at once, and still pays for work in hand" with scenarios {
  with_server(() => {
    (shop, amina) = (requester("shop", 8_000), sign_up("amina"))
    job = post_job(shop, 8, 1_000).text_at("id")
    ids = task_ids(ask(amina))
    expect amina.post("/jobs/{job}/cancel", "").status() == 404
    for _ in 0..2 {
      expect shop.post("/jobs/{job}/cancel", "").int_at("canceled") == 3 and balance(shop) == 3_000
    }

    expect answer(amina, ids[..2]).int_at("balance_kobo") == 2_000
    move_clock(25h)
    wait(5s)
    expect shop.get("/jobs/{job}").contains(`"waiting":0,"held":0,"answered":2,"canceled":6`)
    expect balance(shop) == 6_000
  })
}

test "a cancel that races with a worker loses nobody's money" with scenarios {
  with_server(() => {
    (shop, amina) = (requester("shop", 8_000), sign_up("amina"))
    job = post_job(shop, 8, 1_000).text_at("id")
    (pack, _) = simulate(
      only: [],
      () => tasks.all(() => ask(amina), () => shop.post("/jobs/{job}/cancel", "")),
    )
    if pack.status() == 201 {
      expect answer(amina, task_ids(pack)).int_at("balance_kobo") == 5_000
    }

    expect balance(shop) + balance(amina) == 8_000
  })
}

test "a rise brings a cheap job to a newcomer" with scenarios {
  with_server(() => {
    (shop, amina) = (requester("shop", 100_000), sign_up("amina"))
    posted = post_job(shop, 40, 50)
    expect balance(shop) == 98_000 and ask(amina).text_at("error") == "no_pack"

    raised = set_pay(shop, posted.text_at("id"), 500)
    expect raised.status() == 200 and raised.int_at("pay_kobo") == 500
    expect raised.int_at("waiting") == 40 and balance(shop) == 80_000

    pack = ask(amina)
    expect task_ids(pack) == listed_ids(shop, posted)[..5]
    for i in 0..5 { expect pack.int_at("tasks.{i}.pay_kobo") == 500 }
    expect pack.int_at("pay_kobo") == 2_500 and pack.int_at("download_bytes") == 1_485
    expect answer(amina, task_ids(pack)).int_at("balance_kobo") == 2_500
  })
}

test "a cut is returned once, and answered tasks keep their pay" with scenarios {
  with_server(() => {
    (shop, amina, bello) = (requester("shop", 100_000), sign_up("amina"), sign_up("bello"))
    posted = post_job(shop, 10, 2_500)
    job = posted.text_at("id")
    _ = answer(amina, task_ids(ask(amina)))
    expect balance(shop) == 75_000
    for _ in 0..2 {
      expect set_pay(shop, job, 1_000).status() == 200 and balance(shop) == 82_500
    }

    expect listed_pay(shop, job) == List.filled(5, 2_500) + List.filled(5, 1_000)
    expect amina.get("/earnings").int_at("earned_kobo") == 12_500

    start([])
    pack = ask(bello)
    expect task_ids(pack) == listed_ids(shop, posted)[5..] and pack.int_at("pay_kobo") == 5_000
  })
}

test "a rise needs the whole balance for it, and a job that isn't canceled" with scenarios {
  with_server(() => {
    shop = requester("shop", 100_000)
    job = post_job(shop, 10, 2_500).text_at("id")
    too_much = set_pay(shop, job, 10_001)
    expect too_much.status() == 402 and too_much.text_at("error") == "low_balance"
    expect shop.get("/jobs/{job}").int_at("pay_kobo") == 2_500
    expect listed_pay(shop, job) == List.filled(10, 2_500) and balance(shop) == 75_000

    expect set_pay(shop, job, 10_000).status() == 200 and balance(shop) == 0
    _ = shop.post("/jobs/{job}/cancel", "")
    expect balance(shop) == 100_000
    for pay in [500, 10_000, 100_000_000] {
      refusal = set_pay(shop, job, pay)
      expect refusal.status() == 409 and refusal.text_at("error") == "job_canceled"
    }

    expect shop.get("/jobs/{job}").int_at("pay_kobo") == 10_000 and balance(shop) == 100_000
  })
}

test "a bad pay, or someone else's, changes nothing" with scenarios {
  with_server(() => {
    (shop, amina) = (requester("shop", 100_000), sign_up("amina"))
    job = post_job(shop, 10, 2_500).text_at("id")
    for pay in [0, -1, 100_000_001] { expect set_pay(shop, job, pay).status() == 400 }
    for body in [`{"pay_kobo":2.5}`, `{}`] {
      expect shop.post("/jobs/{job}/pay", body).status() == 400
    }

    expect set_pay(amina, job, 3_000).status() == 404
    expect set_pay(scenes.operator(), job, 3_000).status() == 404
    expect shop.get("/jobs/{job}").int_at("pay_kobo") == 2_500 and balance(shop) == 75_000
  })
}

test "a change of pay uses no quota, and tasks keep their ids and their place" with scenarios {
  with_server(() => {
    start(["TASK_QUOTA=10"])
    (shop, amina) = (requester("shop", 100_000), sign_up("amina"))
    first = post_job(shop, 5, 500)
    ids = listed_ids(shop, first)
    _ = post_job(shop, 5, 900)
    expect set_pay(shop, first.text_at("id"), 900).status() == 200 and balance(shop) == 91_000
    expect task_ids(ask(amina)) == ids
  })
}

test "a redo takes the pay that its job has then, and keeps it" with scenarios {
  with_server(() => {
    (shop, amina) = (requester("shop", 100_000), sign_up("amina"))
    job = post_questions(shop, checks(5, "no")).text_at("id")
    _ = answer(amina, task_ids(ask(amina)))
    expect set_pay(shop, job, 3_000).status() == 200 and balance(shop) == 87_500

    again = redo_job(shop, job).text_at("id")
    expect listed_pay(shop, again) == List.filled(5, 3_000) and balance(shop) == 72_500
    expect set_pay(shop, job, 1_000).status() == 200
    expect shop.get("/jobs/{again}").int_at("pay_kobo") == 3_000
    expect listed_pay(shop, again) == List.filled(5, 3_000) and balance(shop) == 72_500
  })
}

test "a pack pays what it said, and what's left of it comes back at the job's pay" with scenarios {
  // Each has the balance after the change, after two answers, and after the other three come back.
  (pay, changed, answered, lapsed) =
    each((1_000, 82_500, 82_500, 87_000), (10_000, 0, 15_000, 15_000))
  with_server(() => {
    (shop, amina, bello) = (requester("shop", 100_000), sign_up("amina"), sign_up("bello"))
    job = post_questions(shop, checks(2, "yes") + questions(1) + checks(7, "no")).text_at("id")
    pack = ask(amina)
    expect set_pay(shop, job, 10_001).text_at("error") == "low_balance"
    for _ in 0..2 {
      expect set_pay(shop, job, pay).status() == 200 and balance(shop) == changed
    }

    expect listed_pay(shop, job) == List.filled(5, 2_500) + List.filled(5, pay)

    start([])
    expect amina.get("/packs/{pack.text_at("id")}").body == pack.body
    expect answer(amina, task_ids(pack)[..2]).int_at("balance_kobo") == 5_000
    expect balance(shop) == answered

    _ = transfer("out", shop, "payout", answered)  // A task that comes back needs no more money.
    move_clock(25h)
    wait(5s)
    expect balance(shop) == lapsed - answered
    expect listed_pay(shop, job) == List.filled(2, 2_500) + List.filled(8, pay)

    again = ask(bello)
    expect task_ids(again)[..3] == task_ids(pack)[2..] and again.int_at("pay_kobo") == 5 * pay
    expect answer(bello, task_ids(again)).int_at("balance_kobo") == 5 * pay
  })
}

test "a rise for held tasks is returned by a cut, or by a cancel" with scenarios {
  with_server(() => {
    (shop, amina) = (requester("shop", 100_000), sign_up("amina"))
    job = post_questions(shop, questions(5)).text_at("id")
    ids = task_ids(ask(amina))
    for (pay, left) in [(4_000, 80_000), (1, 87_500), (2_500, 87_500), (3_000, 85_000)] {
      expect set_pay(shop, job, pay).status() == 200 and balance(shop) == left
    }

    _ = shop.post("/jobs/{job}/cancel", "")
    expect balance(shop) == 87_500 and answer(amina, ids[..1]).int_at("balance_kobo") == 2_500
    move_clock(25h)
    wait(5s)
    expect balance(shop) == 97_500 and listed_pay(shop, job) == List.filled(5, 2_500)
  })
}

test "a change of pay that races with a worker leaves her the margin, and loses no money"
    with scenarios {
  pay = each(1, 1_000, 3_000)
  with_server(() => {
    (shop, amina) = (requester("shop", 100_000), sign_up("amina"))
    job = post_questions(shop, questions(10)).text_at("id")
    (pack, changed) =
      simulate(only: [], () => tasks.all(() => ask(amina), () => set_pay(shop, job, pay)))
    expect changed.status() == 200
    if pack.status() == 201 {
      promised = pack.int_at("pay_kobo")
      expect promised >= 2_001 and [12_500, 5 * pay].has(promised)
      expect answer(amina, task_ids(pack)).int_at("balance_kobo") == promised
      expect balance(shop) == 100_000 - promised - 5 * pay
    } else {
      expect pay == 1 and pack.status() == 409 and balance(shop) == 99_990
    }
  })
}

test "two rises can't spend the same money" with scenarios {
  with_server(() => {
    shop = requester("shop", 3_000)
    jobs = List.filled_by(2, _ => post_job(shop, 2, 500).text_at("id"))
    statuses =
      simulate(only: [], () => tasks.map_index(2, i => set_pay(shop, jobs[i], 1_000).status()))
    expect statuses.sorted() == [200, 402] and balance(shop) == 0
  })
}

test "whatever fails, changes of pay that are sent at once each happen whole" with scenarios {
  set_time_limit(120s)
  with_server(() => {
    shop = requester("shop", 100_000)
    job = post_questions(shop, questions(10)).text_at("id")
    _ = ask(sign_up("amina"))
    _ = simulate(() => tasks.map_index(2, i => set_pay(shop, job, [1_000, 4_000][i])))
    pay = shop.get("/jobs/{job}").int_at("pay_kobo")
    expect listed_pay(shop, job) == List.filled(5, 2_500) + List.filled(5, pay)
    expect balance(shop) == 100_000 - 5 * pay - 5 * max(pay, 2_500)
  })
}

test "a member may ask for 30 changes of pay a minute, over all of their jobs" with scenarios {
  with_server(() => {
    (shop, rival) = (requester("shop", 100_000), requester("rival", 100_000))
    (a, b) = (post_job(shop, 10, 2_500).text_at("id"), post_job(shop, 10, 2_500).text_at("id"))
    for _ in 0..15 {
      expect set_pay(shop, a, 1_000).status() == 200 and set_pay(shop, b, 1_000).status() == 200
    }

    expect balance(shop) == 80_000
    refusal = set_pay(shop, a, 2_000)
    expect refusal.status() == 429 and refusal.text_at("error") == "too_many"
    expect shop.get("/jobs/{a}").int_at("pay_kobo") == 1_000
    expect listed_pay(shop, a) == List.filled(10, 1_000) and balance(shop) == 80_000

    expect set_pay(rival, post_job(rival, 1, 2_500).text_at("id"), 1_000).status() == 200
    expect shop.post("/jobs/{b}/cancel", "").status() == 200 and balance(shop) == 90_000
    wait(2m)
    expect set_pay(shop, a, 2_000).status() == 200 and balance(shop) == 80_000
  })
}

test "refused changes of pay count toward the 30, and requests for packs don't" with scenarios {
  with_server(() => {
    shop = requester("shop", 100_000)
    job = post_job(shop, 10, 2_500).text_at("id")
    for _ in 0..30 { expect ask(shop).text_at("error") == "no_pack" }
    for _ in 0..15 {
      expect set_pay(shop, job, 10_001).status() == 402 and set_pay(shop, "none", 1).status() == 404
    }

    wait(50s)
    expect set_pay(shop, job, 1_000).status() == 429
    wait(15s)
    expect set_pay(shop, job, 1_000).status() == 200
  })
}

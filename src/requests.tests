import tasks
import server/scenarios { anonymous, kill, move_clock, start, wait }
import server/two_worlds
import ./scenes {
  add_file, answer, ask, balance, careless_work, checks, listed_ids, Question, ids_on, redo_job,
  transfer, post_job, post_questions, questions, requester, sign_up, task_ids, with_server, set_pay,
  listed_pay,
}

test "posting a job sets its pay aside" with scenarios {
  with_server(() => {
    shop = requester("shop", 1_000)
    id = post_job(shop, 3, 300, [add_file(shop, "catalog")]).text_at("id")
    expect shop.get("/jobs/{id}").int_at("tasks") == 3 and balance(shop) == 100
    expect shop.get("/jobs").text_at("items.0.id") == id
  })
}

test "a job that's refused leaves nothing behind" with scenarios {
  with_server(() => {
    shop = requester("shop", 1_000)
    not_mine = add_file(requester("rival", 1), "catalog")
    expect post_job(shop, 4, 300).text_at("error") == "low_balance"
    expect post_job(shop, 1, 300, [not_mine]).text_at("error") == "unknown_file"
    expect post_job(shop, 0, 300).status() == 400 and post_job(shop, 1, 0).status() == 400
    expect shop.get("/jobs").int_at("items.size") == 0 and balance(shop) == 1_000
  })
}

test "a job's title, prompts, files and tasks each have a limit" with scenarios {
  with_server(() => {
    shop = requester("shop", 10_000)
    files = List.filled_by(17, i => add_file(shop, "file {i}"))
    longest = "ɗ".repeat(500)
    for title in ["", " ", "t".repeat(201)] {
      expect post_questions(shop, questions(1), 1, title: title).status() == 400
    }

    for prompt in ["", " ", longest + "p"] {
      expect post_questions(shop, [Question { prompt }], 1).status() == 400
    }

    expect post_job(shop, 1, 1, files).status() == 400 and post_job(shop, 1_001, 1).status() == 400
    expect shop.get("/jobs").int_at("items.size") == 0 and balance(shop) == 10_000

    largest = List.filled(1_000, Question { prompt: longest, files: files[..16] })
    expect post_questions(shop, largest, 1, title: "t".repeat(200)).status() == 201
    expect balance(shop) == 9_000
  })
}

test "jobs are listed newest first, 50 to a page unless 1 to 200 are asked for" with scenarios {
  with_server(() => {
    shop = requester("shop", 100)
    newest_first = List.filled_by(51, _ => post_job(shop, 1, 1).text_at("id")).reversed()
    first = shop.get("/jobs")
    expect ids_on(first) == newest_first[..50]

    last = shop.get("/jobs?from={first.text_at("next")}")
    expect ids_on(last) == newest_first[50..] and not last.body.contains(`"next"`)
    expect ids_on(shop.get("/jobs?limit=200")) == newest_first
    for limit in [0, 201] { expect shop.get("/jobs?limit={limit}").status() == 400 }
  })
}

test "a job has 2 to 8 different choices, none blank or over 40 bytes" with scenarios {
  with_server(() => {
    shop = requester("shop", 100_000)
    bad: List<List<Text>> = [
      [],
      ["yes"],
      ["yes", "yes"],
      ["yes", "no", "yes"],
      ["yes", " "],
      List.filled_by(9, i => "{i}"),
      ["yes", "n".repeat(41)],
      ["yes", "ɗ".repeat(20) + "n"],
    ]
    for choices in bad {
      expect post_questions(shop, questions(1), choices: choices).status() == 400
    }

    expect shop.get("/jobs").int_at("items.size") == 0 and balance(shop) == 100_000

    largest = List.filled_by(8, i => "{i}".repeat(40))
    expect post_questions(shop, questions(1), choices: largest).status() == 201
  })
}

test "a check expects one of its job's choices, or nothing is posted" with scenarios {
  with_server(() => {
    shop = requester("shop", 100_000)
    for key in ["maybe", "Yes", ""] {
      expect post_questions(shop, checks(2, "yes") + checks(1, key)).status() == 400
    }

    expect post_questions(shop, checks(1, "yes"), choices: none).status() == 400
    expect shop.get("/jobs").int_at("items.size") == 0 and balance(shop) == 100_000
  })
}

test "a check is paid whether it's right or wrong, and its job counts both" with scenarios {
  with_server(() => {
    (shop, amina) = (requester("shop", 100_000), sign_up("amina"))
    job = post_questions(shop, checks(1, "no") + checks(3, "yes") + questions(1)).text_at("id")
    ids = task_ids(ask(amina))
    expect answer(amina, ids[..3] + ids[4..]).int_at("balance_kobo") == 10_000
    expect shop.get("/jobs/{job}").contains(`"checks_right":2,"checks_wrong":1`)

    listed = shop.get("/jobs/{job}/tasks")
    expect listed.text_at("items.0.expected") == "no" and listed.text_at("items.0.answer") == "yes"
    expect not listed.json_at("items.4").contains("expected") and balance(shop) == 87_500
  })
}

test "two jobs can't spend the same money" with scenarios {
  with_server(() => {
    shop = requester("shop", 1_000)
    statuses = simulate(only: [], () => tasks.map_index(2, _ => post_job(shop, 2, 500).status()))
    expect statuses.sorted() == [201, 402] and balance(shop) == 0
  })
}

test "posting takes a deposit, and room in the quota of unanswered tasks" with scenarios {
  with_server(() => {
    start(["TASK_QUOTA=10"])
    (shop, amina) = (requester("shop", 100_000), sign_up("amina"))
    _ = shop.post("/jobs/{post_job(shop, 6, 500).text_at("id")}/cancel", "")
    refusal = post_job(shop, 5, 500)
    expect refusal.status() == 409 and refusal.text_at("error") == "task_quota"
    expect balance(shop) == 100_000 and shop.get("/jobs").int_at("items.size") == 1
    expect post_job(shop, 4, 3_000).status() == 201

    ids = task_ids(ask(amina))
    expect ids.size == 4 and post_job(shop, 1, 500).status() == 409
    _ = answer(amina, ids[..2])
    expect post_job(shop, 3, 500).status() == 409 and post_job(shop, 2, 500).status() == 201
    expect post_job(requester("rival", 5_000), 10, 500).status() == 201

    own_job = post_job(amina, 1, 500)
    expect own_job.status() == 402 and own_job.text_at("error") == "no_deposit"
    expect balance(amina) == 6_000
  })
}

test "a job's deposit is checked first, then its quota, and then its balance" with scenarios {
  with_server(() => {
    start(["TASK_QUOTA=1"])
    shop = requester("shop", 100)
    expect post_job(sign_up("amina"), 2, 500).text_at("error") == "no_deposit"
    expect post_job(shop, 2, 500).text_at("error") == "task_quota"
    expect post_job(shop, 1, 500).text_at("error") == "low_balance"
  })
}

test "two jobs can't use the same room in the quota" with scenarios {
  with_server(() => {
    start(["TASK_QUOTA=3"])
    shop = requester("shop", 2_000)
    statuses = simulate(only: [], () => tasks.map_index(2, _ => post_job(shop, 2, 500).status()))
    expect statuses.sorted() == [201, 409] and balance(shop) == 1_000
  })
}

test "a stored job carries on under a lower quota, and still counts toward it" with scenarios {
  with_server(() => {
    (shop, amina) = (requester("shop", 9_000), sign_up("amina"))
    job = post_job(shop.with_header("idempotency-key", "k"), 8, 1_000)
    start(["TASK_QUOTA=1"])
    expect post_job(shop.with_header("idempotency-key", "k"), 8, 1_000).body == job.body
    expect post_job(shop, 1, 1_000).text_at("error") == "task_quota"
    expect answer(amina, task_ids(ask(amina))).int_at("balance_kobo") == 5_000
    expect shop.post("/jobs/{job.text_at("id")}/cancel", "").int_at("canceled") == 3
  })
}

test "canceling refunds what's waiting at once, and still pays for work in hand" with scenarios {
  with_server(() => {
    (shop, amina) = (requester("shop", 8_000), sign_up("amina"))
    job = post_job(shop, 8, 1_000).text_at("id")
    ids = task_ids(ask(amina))
    expect amina.post("/jobs/{job}/cancel", "").status() == 404
    for _ in 0..2 {
      expect shop.post("/jobs/{job}/cancel", "").int_at("canceled") == 3 and balance(shop) == 3_000
    }

    expect answer(amina, ids[..2]).int_at("balance_kobo") == 2_000
    move_clock(25h)
    wait(5s)
    expect shop.get("/jobs/{job}").contains(`"waiting":0,"held":0,"answered":2,"canceled":6`)
    expect balance(shop) == 6_000
  })
}

test "a cancel that races with a worker loses nobody's money" with scenarios {
  with_server(() => {
    (shop, amina) = (requester("shop", 8_000), sign_up("amina"))
    job = post_job(shop, 8, 1_000).text_at("id")
    (pack, _) = simulate(
      only: [],
      () => tasks.all(() => ask(amina), () => shop.post("/jobs/{job}/cancel", "")),
    )
    if pack.status() == 201 {
      expect answer(amina, task_ids(pack)).int_at("balance_kobo") == 5_000
    }

    expect balance(shop) + balance(amina) == 8_000
  })
}

test "a redo posts a copy of each suspect task, once" with scenarios {
  with_server(() => {
    (shop, amina, job) = careless_work()
    expect redo_job(amina, job).status() == 404 and redo_job(shop, "none").status() == 404
    expect balance(shop) == 50_000

    again = redo_job(shop, job)
    expect again.status() == 201 and again.int_at("tasks") == 5 and balance(shop) == 37_500
    expect again.contains(`"title":"shop's photos","pay_kobo":2500,"choices":["yes","no"]`)
    (originals, copied) =
      (shop.get("/jobs/{job}/tasks"), shop.get("/jobs/{again.text_at("id")}/tasks"))
    for i in 0..5 {
      expect copied.json_at("items.{i}").contains(`"expected":"no"`) == (i < 3)
      expect originals.text_at("items.{i}.answer") == "yes"
      expect originals.text_at("items.{i}.redone_as") == copied.text_at("items.{i}.id")
    }

    expect not originals.json_at("items.5").contains("redone_as") and balance(amina) == 12_500
    start([])
    refusal = redo_job(shop, job)
    expect refusal.status() == 409 and refusal.text_at("error") == "nothing_to_redo"
    expect balance(shop) == 37_500 and ask(amina).text_at("error") == "no_pack"
  })
}

test "a redo is held to the quota and the balance, and a refusal changes nothing" with scenarios {
  with_server(() => {
    start(["TASK_QUOTA=20"])
    (shop, _, job) = careless_work()
    other = post_questions(shop, questions(1)).text_at("id")
    _ = transfer("out", shop, "payout", 35_001)
    refusal = redo_job(shop, job)
    expect refusal.status() == 409 and refusal.text_at("error") == "task_quota"

    bello = sign_up("bello")
    _ = answer(bello, task_ids(ask(bello))[..1])
    expect redo_job(shop, job).text_at("error") == "low_balance" and balance(shop) == 12_499
    expect not shop.get("/jobs/{job}/tasks").contains("redone_as")
    expect shop.get("/jobs").text_at("items.0.id") == other

    _ = transfer("in", shop, "deposit", 1)
    expect redo_job(shop, job).status() == 201 and balance(shop) == 0
    start(["TASK_QUOTA=1"])
    expect redo_job(shop, job).text_at("error") == "nothing_to_redo"
  })
}

test "a canceled job without choices is redone with its files, as its tasks become suspect"
    with scenarios {
  with_server(() => {
    (shop, amina, bello) = (requester("shop", 100_000), sign_up("amina"), sign_up("bello"))
    files: List<Text> = [add_file(shop, "catalog"), add_file(shop, "photo")]
    asked = [2, 1].map(count => Question { prompt: "Which brand?", files: files[..count] })
    plain = post_questions(shop, asked, choices: none)
    (job, ids) = (plain.text_at("id"), listed_ids(shop, plain))
    checked = listed_ids(shop, post_questions(shop, checks(3, "no")))
    _ = ask(amina)
    _ = shop.post("/jobs/{job}/cancel", "")
    _ = answer(amina, checked + ids[..1])
    first = redo_job(shop, job)
    _ = answer(amina, ids[1..])
    second = redo_job(shop, job)
    expect first.json_at("is_canceled") == "false" and not first.contains("choices")

    pack = ask(bello)
    expect task_ids(pack) == listed_ids(shop, second) + listed_ids(shop, first)  // smallest first
    expect pack.json_at("tasks.1.files") == json.encode(files)
      and pack.int_at("tasks.0.files.size") == 1
    expect pack.text_at("tasks.0.prompt") == "Which brand?"
    expect bello.get("/files/{files[1]}").body == "photo"
    expect answer(bello, task_ids(pack), "Mama's").int_at("balance_kobo") == 5_000
  })
}

test "whatever fails, redos that are sent at once copy each task once" with scenarios {
  set_time_limit(120s)
  with_server(() => {
    (shop, _, job) = careless_work()
    replies = simulate(() => tasks.map_index(3, _ => redo_job(shop, job))) + [redo_job(shop, job)]
    expect replies.count(reply => reply.end is :status(201)) <= 1
    expect shop.get("/jobs").int_at("items.size") == 2 and balance(shop) == 37_500
  })
}

test "a rise brings a cheap job to a newcomer" with scenarios {
  with_server(() => {
    (shop, amina) = (requester("shop", 100_000), sign_up("amina"))
    posted = post_job(shop, 40, 50)
    expect balance(shop) == 98_000 and ask(amina).text_at("error") == "no_pack"

    raised = set_pay(shop, posted.text_at("id"), 500)
    expect raised.status() == 200 and raised.int_at("pay_kobo") == 500
    expect raised.int_at("waiting") == 40 and balance(shop) == 80_000

    pack = ask(amina)
    expect task_ids(pack) == listed_ids(shop, posted)[..5]
    for i in 0..5 { expect pack.int_at("tasks.{i}.pay_kobo") == 500 }
    expect pack.int_at("pay_kobo") == 2_500 and pack.int_at("download_bytes") == 1_485
    expect answer(amina, task_ids(pack)).int_at("balance_kobo") == 2_500
  })
}

test "a cut is returned once, and answered tasks keep their pay" with scenarios {
  with_server(() => {
    (shop, amina, bello) = (requester("shop", 100_000), sign_up("amina"), sign_up("bello"))
    posted = post_job(shop, 10, 2_500)
    job = posted.text_at("id")
    _ = answer(amina, task_ids(ask(amina)))
    expect balance(shop) == 75_000
    for _ in 0..2 {
      expect set_pay(shop, job, 1_000).status() == 200 and balance(shop) == 82_500
    }

    expect listed_pay(shop, job) == List.filled(5, 2_500) + List.filled(5, 1_000)
    expect amina.get("/earnings").int_at("earned_kobo") == 12_500

    start([])
    pack = ask(bello)
    expect task_ids(pack) == listed_ids(shop, posted)[5..] and pack.int_at("pay_kobo") == 5_000
  })
}

test "a rise needs the whole balance for it, and a job that isn't canceled" with scenarios {
  with_server(() => {
    shop = requester("shop", 100_000)
    job = post_job(shop, 10, 2_500).text_at("id")
    too_much = set_pay(shop, job, 10_001)
    expect too_much.status() == 402 and too_much.text_at("error") == "low_balance"
    expect shop.get("/jobs/{job}").int_at("pay_kobo") == 2_500
    expect listed_pay(shop, job) == List.filled(10, 2_500) and balance(shop) == 75_000

    expect set_pay(shop, job, 10_000).status() == 200 and balance(shop) == 0
    _ = shop.post("/jobs/{job}/cancel", "")
    expect balance(shop) == 100_000
    for pay in [500, 10_000, 100_000_000] {
      refusal = set_pay(shop, job, pay)
      expect refusal.status() == 409 and refusal.text_at("error") == "job_canceled"
    }

    expect shop.get("/jobs/{job}").int_at("pay_kobo") == 10_000 and balance(shop) == 100_000
  })
}

test "a bad pay, or someone else's, changes nothing" with scenarios {
  with_server(() => {
    (shop, amina) = (requester("shop", 100_000), sign_up("amina"))
    job = post_job(shop, 10, 2_500).text_at("id")
    for pay in [0, -1, 100_000_001] { expect set_pay(shop, job, pay).status() == 400 }
    for body in [`{"pay_kobo":2.5}`, `{}`] {
      expect shop.post("/jobs/{job}/pay", body).status() == 400
    }

    expect set_pay(amina, job, 3_000).status() == 404
    expect set_pay(scenes.operator(), job, 3_000).status() == 404
    expect shop.get("/jobs/{job}").int_at("pay_kobo") == 2_500 and balance(shop) == 75_000
  })
}

test "a change of pay uses no quota, and tasks keep their ids and their place" with scenarios {
  with_server(() => {
    start(["TASK_QUOTA=10"])
    (shop, amina) = (requester("shop", 100_000), sign_up("amina"))
    first = post_job(shop, 5, 500)
    ids = listed_ids(shop, first)
    _ = post_job(shop, 5, 900)
    expect set_pay(shop, first.text_at("id"), 900).status() == 200 and balance(shop) == 91_000
    expect task_ids(ask(amina)) == ids
  })
}

test "a redo takes the pay that its job has then, and keeps it" with scenarios {
  with_server(() => {
    (shop, amina) = (requester("shop", 100_000), sign_up("amina"))
    job = post_questions(shop, checks(5, "no")).text_at("id")
    _ = answer(amina, task_ids(ask(amina)))
    expect set_pay(shop, job, 3_000).status() == 200 and balance(shop) == 87_500

    again = redo_job(shop, job).text_at("id")
    expect listed_pay(shop, again) == List.filled(5, 3_000) and balance(shop) == 72_500
    expect set_pay(shop, job, 1_000).status() == 200
    expect shop.get("/jobs/{again}").int_at("pay_kobo") == 3_000
    expect listed_pay(shop, again) == List.filled(5, 3_000) and balance(shop) == 72_500
  })
}

test "a pack pays what it said, and what's left of it comes back at the job's pay" with scenarios {
  // Each has the balance after the change, after two answers, and after the other three come back.
  (pay, changed, answered, lapsed) =
    each((1_000, 82_500, 82_500, 87_000), (10_000, 0, 15_000, 15_000))
  with_server(() => {
    (shop, amina, bello) = (requester("shop", 100_000), sign_up("amina"), sign_up("bello"))
    job = post_questions(shop, checks(2, "yes") + questions(1) + checks(7, "no")).text_at("id")
    pack = ask(amina)
    expect set_pay(shop, job, 10_001).text_at("error") == "low_balance"
    for _ in 0..2 {
      expect set_pay(shop, job, pay).status() == 200 and balance(shop) == changed
    }

    expect listed_pay(shop, job) == List.filled(5, 2_500) + List.filled(5, pay)

    start([])
    expect amina.get("/packs/{pack.text_at("id")}").body == pack.body
    expect answer(amina, task_ids(pack)[..2]).int_at("balance_kobo") == 5_000
    expect balance(shop) == answered

    _ = transfer("out", shop, "payout", answered)  // A task that comes back needs no more money.
    move_clock(25h)
    wait(5s)
    expect balance(shop) == lapsed - answered
    expect listed_pay(shop, job) == List.filled(2, 2_500) + List.filled(8, pay)

    again = ask(bello)
    expect task_ids(again)[..3] == task_ids(pack)[2..] and again.int_at("pay_kobo") == 5 * pay
    expect answer(bello, task_ids(again)).int_at("balance_kobo") == 5 * pay
  })
}

test "a rise for held tasks is returned by a cut, or by a cancel" with scenarios {
  with_server(() => {
    (shop, amina) = (requester("shop", 100_000), sign_up("amina"))
    job = post_questions(shop, questions(5)).text_at("id")
    ids = task_ids(ask(amina))
    for (pay, left) in [(4_000, 80_000), (1, 87_500), (2_500, 87_500), (3_000, 85_000)] {
      expect set_pay(shop, job, pay).status() == 200 and balance(shop) == left
    }

    _ = shop.post("/jobs/{job}/cancel", "")
    expect balance(shop) == 87_500 and answer(amina, ids[..1]).int_at("balance_kobo") == 2_500
    move_clock(25h)
    wait(5s)
    expect balance(shop) == 97_500 and listed_pay(shop, job) == List.filled(5, 2_500)
  })
}

test "a change of pay that races with a worker leaves her the margin, and loses no money"
    with scenarios {
  pay = each(1, 1_000, 3_000)
  with_server(() => {
    (shop, amina) = (requester("shop", 100_000), sign_up("amina"))
    job = post_questions(shop, questions(10)).text_at("id")
    (pack, changed) =
      simulate(only: [], () => tasks.all(() => ask(amina), () => set_pay(shop, job, pay)))
    expect changed.status() == 200
    if pack.status() == 201 {
      promised = pack.int_at("pay_kobo")
      expect promised >= 2_001 and [12_500, 5 * pay].has(promised)
      expect answer(amina, task_ids(pack)).int_at("balance_kobo") == promised
      expect balance(shop) == 100_000 - promised - 5 * pay
    } else {
      expect pay == 1 and pack.status() == 409 and balance(shop) == 99_990
    }
  })
}

test "two rises can't spend the same money" with scenarios {
  with_server(() => {
    shop = requester("shop", 3_000)
    jobs = List.filled_by(2, _ => post_job(shop, 2, 500).text_at("id"))
    statuses =
      simulate(only: [], () => tasks.map_index(2, i => set_pay(shop, jobs[i], 1_000).status()))
    expect statuses.sorted() == [200, 402] and balance(shop) == 0
  })
}

test "whatever fails, changes of pay that are sent at once each happen whole" with scenarios {
  set_time_limit(120s)
  with_server(() => {
    shop = requester("shop", 100_000)
    job = post_questions(shop, questions(10)).text_at("id")
    _ = ask(sign_up("amina"))
    _ = simulate(() => tasks.map_index(2, i => set_pay(shop, job, [1_000, 4_000][i])))
    pay = shop.get("/jobs/{job}").int_at("pay_kobo")
    expect listed_pay(shop, job) == List.filled(5, 2_500) + List.filled(5, pay)
    expect balance(shop) == 100_000 - 5 * pay - 5 * max(pay, 2_500)
  })
}

test "a rival can't tell that the shop uploaded a file and posted a job" with scenarios {
  set_time_limit(120s)
  two_worlds.run(
    with_server,
    worlds => {
      (shop, rival) = (requester("shop", 50_000), requester("rival", 50_000))
      _ = post_job(rival, 2, 1_000, [add_file(rival, "catalog")])
      job = worlds.secretly(owner: shop, outsiders: [rival, anonymous()], () => {
        post_job(shop, 2, 1_000, [add_file(shop, "catalog"), add_file(shop, "a new product")])
      })

      _ = redo_job(rival, job.text_at("id"))
      _ = set_pay(rival, job.text_at("id"), 500)
    },
    except: ["POST /packs"],
  )  // Any member may be given the shop's tasks to do.
}

test "a member may ask for 30 changes of pay a minute, over all of their jobs" with scenarios {
  with_server(() => {
    (shop, rival) = (requester("shop", 100_000), requester("rival", 100_000))
    (a, b) = (post_job(shop, 10, 2_500).text_at("id"), post_job(shop, 10, 2_500).text_at("id"))
    for _ in 0..15 {
      expect set_pay(shop, a, 1_000).status() == 200 and set_pay(shop, b, 1_000).status() == 200
    }

    expect balance(shop) == 80_000
    refusal = set_pay(shop, a, 2_000)
    expect refusal.status() == 429 and refusal.text_at("error") == "too_many"
    expect shop.get("/jobs/{a}").int_at("pay_kobo") == 1_000
    expect listed_pay(shop, a) == List.filled(10, 1_000) and balance(shop) == 80_000

    expect set_pay(rival, post_job(rival, 1, 2_500).text_at("id"), 1_000).status() == 200
    expect shop.post("/jobs/{b}/cancel", "").status() == 200 and balance(shop) == 90_000
    wait(2m)
    expect set_pay(shop, a, 2_000).status() == 200 and balance(shop) == 80_000
  })
}

test "refused changes of pay count toward the 30, and requests for packs don't" with scenarios {
  with_server(() => {
    shop = requester("shop", 100_000)
    job = post_job(shop, 10, 2_500).text_at("id")
    for _ in 0..30 { expect ask(shop).text_at("error") == "no_pack" }
    for _ in 0..15 {
      expect set_pay(shop, job, 10_001).status() == 402 and set_pay(shop, "none", 1).status() == 404
    }

    wait(50s)
    expect set_pay(shop, job, 1_000).status() == 429
    wait(15s)
    expect set_pay(shop, job, 1_000).status() == 200
  })
}

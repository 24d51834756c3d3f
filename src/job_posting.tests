import tasks
import server/scenarios { start }
import ./scenes {
  Question, add_file, answer, ask, balance, careless_work, checks, listed_ids, post_job,
  post_questions, questions, redo_job, requester, sign_up, task_ids, transfer, with_server,
}

test "posting a job sets its pay aside" with scenarios {
  with_server(() => {
    shop = requester("shop", 1_000)
    id = post_job(shop, 3, 300, [add_file(shop, "catalog")]).text_at("id")
    expect shop.get("/jobs/{id}").int_at("tasks") == 3 and balance(shop) == 100
    expect shop.get("/jobs").text_at("items.0.id") == id
  })
}

test "a job that's refused leaves nothing behind" with scenarios {
  with_server(() => {
    shop = requester("shop", 1_000)
    not_mine = add_file(requester("rival", 1), "catalog")
    expect post_job(shop, 4, 300).text_at("error") == "low_balance"
    expect post_job(shop, 1, 300, [not_mine]).text_at("error") == "unknown_file"
    expect post_job(shop, 0, 300).status() == 400 and post_job(shop, 1, 0).status() == 400
    expect shop.get("/jobs").int_at("items.size") == 0 and balance(shop) == 1_000
  })
}

test "a job's title, prompts, files and tasks each have a limit" with scenarios {
  with_server(() => {
    shop = requester("shop", 10_000)
    files = List.filled_by(17, i => add_file(shop, "file {i}"))
    longest = "ɗ".repeat(500)
    for title in ["", " ", "t".repeat(201)] {
      expect post_questions(shop, questions(1), 1, title: title).status() == 400
    }

    for prompt in ["", " ", longest + "p"] {
      expect post_questions(shop, [Question { prompt }], 1).status() == 400
    }

    expect post_job(shop, 1, 1, files).status() == 400 and post_job(shop, 1_001, 1).status() == 400
    expect shop.get("/jobs").int_at("items.size") == 0 and balance(shop) == 10_000

    largest = List.filled(1_000, Question { prompt: longest, files: files[..16] })
    expect post_questions(shop, largest, 1, title: "t".repeat(200)).status() == 201
    expect balance(shop) == 9_000
  })
}

test "a job has 2 to 8 different choices, none blank or over 40 bytes" with scenarios {
  with_server(() => {
    shop = requester("shop", 100_000)
    bad: List<List<Text>> = [
      [],
      ["yes"],
      ["yes", "yes"],
      ["yes", "no", "yes"],
      ["yes", " "],
      List.filled_by(9, i => "{i}"),
      ["yes", "n".repeat(41)],
      ["yes", "ɗ".repeat(20) + "n"],
    ]
    for choices in bad {
      expect post_questions(shop, questions(1), choices: choices).status() == 400
    }

    expect shop.get("/jobs").int_at("items.size") == 0 and balance(shop) == 100_000

    largest = List.filled_by(8, i => "{i}".repeat(40))
    expect post_questions(shop, questions(1), choices: largest).status() == 201
  })
}

test "a check expects one of its job's choices, or nothing is posted" with scenarios {
  with_server(() => {
    shop = requester("shop", 100_000)
    for key in ["maybe", "Yes", ""] {
      expect post_questions(shop, checks(2, "yes") + checks(1, key)).status() == 400
    }

    expect post_questions(shop, checks(1, "yes"), choices: none).status() == 400
    expect shop.get("/jobs").int_at("items.size") == 0 and balance(shop) == 100_000
  })
}

test "two jobs can't spend the same money" with scenarios {
  with_server(() => {
    shop = requester("shop", 1_000)
    statuses = simulate(only: [], () => tasks.map_index(2, _ => post_job(shop, 2, 500).status()))
    expect statuses.sorted() == [201, 402] and balance(shop) == 0
  })
}

test "posting takes a deposit, and room in the quota of unanswered tasks" with scenarios {
  with_server(() => {
    start(["TASK_QUOTA=10"])
    (shop, amina) = (requester("shop", 100_000), sign_up("amina"))
    _ = shop.post("/jobs/{post_job(shop, 6, 500).text_at("id")}/cancel", "")
    refusal = post_job(shop, 5, 500)
    expect refusal.status() == 409 and refusal.text_at("error") == "task_quota"
    expect balance(shop) == 100_000 and shop.get("/jobs").int_at("items.size") == 1
    expect post_job(shop, 4, 3_000).status() == 201

    ids = task_ids(ask(amina))
    expect ids.size == 4 and post_job(shop, 1, 500).status() == 409
    _ = answer(amina, ids[..2])
    expect post_job(shop, 3, 500).status() == 409 and post_job(shop, 2, 500).status() == 201
    expect post_job(requester("rival", 5_000), 10, 500).status() == 201

    own_job = post_job(amina, 1, 500)
    expect own_job.status() == 402 and own_job.text_at("error") == "no_deposit"
    expect balance(amina) == 6_000
  })
}

test "a job's deposit is checked first, then its quota, and then its balance" with scenarios {
  with_server(() => {
    start(["TASK_QUOTA=1"])
    shop = requester("shop", 100)
    expect post_job(sign_up("amina"), 2, 500).text_at("error") == "no_deposit"
    expect post_job(shop, 2, 500).text_at("error") == "task_quota"
    expect post_job(shop, 1, 500).text_at("error") == "low_balance"
  })
}

test "two jobs can't use the same room in the quota" with scenarios {
  with_server(() => {
    start(["TASK_QUOTA=3"])
    shop = requester("shop", 2_000)
    statuses = simulate(only: [], () => tasks.map_index(2, _ => post_job(shop, 2, 500).status()))
    expect statuses.sorted() == [201, 409] and balance(shop) == 1_000
  })
}

test "a stored job carries on under a lower quota, and still counts toward it" with scenarios {
  with_server(() => {
    (shop, amina) = (requester("shop", 9_000), sign_up("amina"))
    job = post_job(shop.with_header("idempotency-key", "k"), 8, 1_000)
    start(["TASK_QUOTA=1"])
    expect post_job(shop.with_header("idempotency-key", "k"), 8, 1_000).body == job.body
    expect post_job(shop, 1, 1_000).text_at("error") == "task_quota"
    expect answer(amina, task_ids(ask(amina))).int_at("balance_kobo") == 5_000
    expect shop.post("/jobs/{job.text_at("id")}/cancel", "").int_at("canceled") == 3
  })
}

test "a redo posts a copy of each suspect task, once" with scenarios {
  with_server(() => {
    (shop, amina, job) = careless_work()
    expect redo_job(amina, job).status() == 404 and redo_job(shop, "none").status() == 404
    expect balance(shop) == 50_000

    again = redo_job(shop, job)
    expect again.status() == 201 and again.int_at("tasks") == 5 and balance(shop) == 37_500
    expect again.contains(`"title":"shop's photos","pay_kobo":2500,"choices":["yes","no"]`)
    (originals, copied) =
      (shop.get("/jobs/{job}/tasks"), shop.get("/jobs/{again.text_at("id")}/tasks"))
    for i in 0..5 {
      expect copied.json_at("items.{i}").contains(`"expected":"no"`) == (i < 3)
      expect originals.text_at("items.{i}.answer") == "yes"
      expect originals.text_at("items.{i}.redone_as") == copied.text_at("items.{i}.id")
    }

    expect not originals.json_at("items.5").contains("redone_as") and balance(amina) == 12_500
    start([])
    refusal = redo_job(shop, job)
    expect refusal.status() == 409 and refusal.text_at("error") == "nothing_to_redo"
    expect balance(shop) == 37_500 and ask(amina).text_at("error") == "no_pack"
  })
}

test "a redo is held to the quota and the balance, and a refusal changes nothing" with scenarios {
  with_server(() => {
    start(["TASK_QUOTA=20"])
    (shop, _, job) = careless_work()
    other = post_questions(shop, questions(1)).text_at("id")
    _ = transfer("out", shop, "payout", 35_001)
    refusal = redo_job(shop, job)
    expect refusal.status() == 409 and refusal.text_at("error") == "task_quota"

    bello = sign_up("bello")
    _ = answer(bello, task_ids(ask(bello))[..1])
    expect redo_job(shop, job).text_at("error") == "low_balance" and balance(shop) == 12_499
    expect not shop.get("/jobs/{job}/tasks").contains("redone_as")
    expect shop.get("/jobs").text_at("items.0.id") == other

    _ = transfer("in", shop, "deposit", 1)
    expect redo_job(shop, job).status() == 201 and balance(shop) == 0
    start(["TASK_QUOTA=1"])
    expect redo_job(shop, job).text_at("error") == "nothing_to_redo"
  })
}

test "a canceled job without choices is redone with its files, as its tasks become suspect"
    with scenarios {
  with_server(() => {
    (shop, amina, bello) = (requester("shop", 100_000), sign_up("amina"), sign_up("bello"))
    files: List<Text> = [add_file(shop, "catalog"), add_file(shop, "photo")]
    asked = [2, 1].map(count => Question { prompt: "Which brand?", files: files[..count] })
    plain = post_questions(shop, asked, choices: none)
    (job, ids) = (plain.text_at("id"), listed_ids(shop, plain))
    checked = listed_ids(shop, post_questions(shop, checks(3, "no")))
    _ = ask(amina)
    _ = shop.post("/jobs/{job}/cancel", "")
    _ = answer(amina, checked + ids[..1])
    first = redo_job(shop, job)
    _ = answer(amina, ids[1..])
    second = redo_job(shop, job)
    expect first.json_at("is_canceled") == "false" and not first.contains("choices")

    pack = ask(bello)
    expect task_ids(pack) == listed_ids(shop, second) + listed_ids(shop, first)  // smallest first
    expect pack.json_at("tasks.1.files") == json.encode(files)
      and pack.int_at("tasks.0.files.size") == 1
    expect pack.text_at("tasks.0.prompt") == "Which brand?"
    expect bello.get("/files/{files[1]}").body == "photo"
    expect answer(bello, task_ids(pack), "Mama's").int_at("balance_kobo") == 5_000
  })
}

test "whatever fails, redos that are sent at once copy each task once" with scenarios {
  set_time_limit(120s)
  with_server(() => {
    (shop, _, job) = careless_work()
    replies = simulate(() => tasks.map_index(3, _ => redo_job(shop, job))) + [redo_job(shop, job)]
    expect replies.count(reply => reply.end is :status(201)) <= 1
    expect shop.get("/jobs").int_at("items.size") == 2 and balance(shop) == 37_500
  })
}

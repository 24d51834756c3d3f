import server/scenarios { TestClient, start }
import ./scenes {
  add_file, answer, ask, balance, careless_work, checks, drop_checks_of, redo_job, listed_ids,
  post_job, post_questions, questions, requester, sign_up, task_ids, with_server,
}

fn count_suspects(shop: TestClient, job: Str) -> Int { shop.get("/jobs/{job}").int_at("suspect") }

test "three wrong checks make all of a worker's answers suspect" with scenarios {
  with_server(() => {
    (shop, amina) = (requester("shop", 100_000), sign_up("amina"))
    job = post_questions(shop, checks(3, "no") + questions(17)).text_at("id")
    ids = task_ids(ask(amina))
    expect answer(amina, ids[..2]).json_at("outcomes") == `["paid","paid"]`
    expect count_suspects(shop, job) == 0
    expect answer(amina, ids[2..3]).json_at("outcomes") == `["paid"]`
    expect shop.get("/jobs/{job}").contains(`"checks_right":0,"checks_wrong":3,"suspect":3`)

    _ = answer(amina, ids[3..])
    expect balance(amina) == 12_500 and count_suspects(shop, job) == 5

    bello = sign_up("bello")
    _ = answer(bello, task_ids(ask(bello))[..2])
    listed = shop.get("/jobs/{job}/tasks")
    for i in 0..20 { expect listed.json_at("items.{i}.suspect") == "{i < 5}" }
    expect shop.get("/jobs").int_at("items.0.suspect") == 5
    expect not listed.contains(amina.get("/account").text_at("member"))
  })
}

test "right answers in the pack that a worker holds can lift her bar" with scenarios {
  with_server(() => {
    (shop, amina) = (requester("shop", 100_000), sign_up("amina"))
    job = post_questions(shop, checks(30, "yes")).text_at("id")
    first = task_ids(ask(amina))
    _ = answer(amina, first[..2], "no")
    _ = answer(amina, first[2..])

    second = task_ids(ask(amina))
    expect second.size == 10
    _ = answer(amina, second[..1], "no")
    expect count_suspects(shop, job) == 6
    _ = answer(amina, second[1..6])
    expect count_suspects(shop, job) == 11
    _ = answer(amina, second[6..7])  // Now exactly a quarter are wrong.
    expect count_suspects(shop, job) == 0
    _ = answer(amina, second[7..])
    expect task_ids(ask(amina)).size == 15
  })
}

test "a bar counts all of one requester's jobs, even canceled ones, and no other's" with scenarios {
  is_one_requester = each(true, false)
  with_server(() => {
    (shop, amina) = (requester("shop", 100_000), sign_up("amina"))
    other = if is_one_requester { shop } else { requester("rival", 100_000) }
    plain = post_questions(shop, questions(2), choices: none).text_at("id")
    canceled = post_questions(shop, checks(2, "no")).text_at("id")
    last = post_questions(other, checks(1, "no")).text_at("id")
    ids = task_ids(ask(amina))
    _ = shop.post("/jobs/{canceled}/cancel", "")
    expect answer(amina, ids).int_at("balance_kobo") == 12_500

    counts = [
      count_suspects(shop, plain),
      count_suspects(shop, canceled),
      count_suspects(other, last),
    ]
    expect counts == if is_one_requester { [2, 2, 1] } else { [0, 0, 0] }

    _ = post_questions(shop, questions(1))
    next = ask(amina)
    if is_one_requester {
      expect next.text_at("error") == "no_pack"
    } else {
      expect task_ids(next).size == 1
    }
  })
}

test "a barred worker gets only other requesters' tasks, even after a restart" with scenarios {
  with_server(() => {
    (shop, amina) = (requester("shop", 100_000), sign_up("amina"))
    no_work = ask(amina)
    ids = listed_ids(shop, post_questions(shop, checks(3, "no") + questions(17)))
    expect task_ids(ask(amina)) == ids[..5]
    _ = answer(amina, ids[..5])
    expect ask(amina).body == no_work.body and no_work.text_at("error") == "no_pack"

    start([])
    expect ask(amina).body == no_work.body
    expect task_ids(ask(sign_up("bello"))) == ids[5..10]

    rival = requester("rival", 100_000)
    theirs = listed_ids(rival, post_questions(rival, questions(1)))
    expect task_ids(ask(amina)) == theirs
  })
}

test "a barred worker keeps her pack, with its files, deadline and pay" with scenarios {
  with_server(() => {
    (shop, amina) = (requester("shop", 100_000), sign_up("amina"))
    photo = add_file(shop, "a photo")
    job = post_questions(shop, checks(3, "no")).text_at("id")
    _ = post_job(shop, 2, 2_500, [photo])
    pack = ask(amina)
    _ = answer(amina, listed_ids(shop, shop.get("/jobs/{job}")))
    expect count_suspects(shop, job) == 3

    rest = amina.get("/packs/{pack.text_at("id")}")
    expect task_ids(rest).size == 2 and rest.text_at("deadline") == pack.text_at("deadline")
    expect amina.get("/files/{photo}").body == "a photo"
    expect answer(amina, task_ids(rest)).int_at("balance_kobo") == 12_500
  })
}

test "dropping a job's checks lifts the bar that they made" with scenarios {
  with_server(() => {
    (shop, amina, job) = careless_work()
    expect drop_checks_of(amina, job).status() == 404
    expect shop.get("/jobs/{job}").contains(`"suspect":5,"checks_dropped":false`)

    dropped = drop_checks_of(shop, job)
    expect dropped.status() == 200
    expect dropped.contains(`"checks_right":0,"checks_wrong":3,"suspect":0,"checks_dropped":true`)
    expect drop_checks_of(shop, job).body == dropped.body
    expect shop.get("/jobs/{job}/tasks").text_at("items.0.expected") == "no"

    start([])
    expect redo_job(shop, job).text_at("error") == "nothing_to_redo"
    expect task_ids(ask(amina)) == listed_ids(shop, dropped)[5..15]
  })
}

test "a dropped check that's answered later is paid, and counts toward no bar" with scenarios {
  with_server(() => {
    (shop, amina) = (requester("shop", 100_000), sign_up("amina"))
    job = post_questions(shop, checks(10, "no")).text_at("id")
    held = task_ids(ask(amina))
    _ = drop_checks_of(shop, job)
    _ = answer(amina, held)
    expect answer(amina, task_ids(ask(amina))).int_at("balance_kobo") == 25_000
    expect shop.get("/jobs/{job}").contains(`"checks_wrong":10,"suspect":0`)
  })
}

test "dropping right answers can start a bar, and their copies aren't checks" with scenarios {
  with_server(() => {
    (shop, amina) = (requester("shop", 100_000), sign_up("amina"))
    easy = post_questions(shop, checks(9, "yes")).text_at("id")
    hard = post_questions(shop, checks(3, "no")).text_at("id")
    for _ in 0..2 { _ = answer(amina, task_ids(ask(amina))) }
    expect balance(amina) == 30_000 and count_suspects(shop, hard) == 0
    expect drop_checks_of(shop, easy).contains(`"checks_right":9,"checks_wrong":0,"suspect":9`)

    again = redo_job(shop, easy)
    expect again.int_at("tasks") == 9 and again.json_at("checks_dropped") == "false"
    expect not shop.get("/jobs/{again.text_at("id")}/tasks").contains("expected")
    expect ask(amina).text_at("error") == "no_pack"
  })
}

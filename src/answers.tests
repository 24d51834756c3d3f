import tasks
import server/scenarios { Reply, main_host, power_loss, start }
import ./scenes {
  answer, ask, balance, post_job, post_questions, questions, requester, sign_up, task_ids,
  with_server,
}

data TextFragment is Json { answers: List<Returned> }

test "fragments may overlap and come in any order" with scenarios {
  with_server(() => {
    (shop, amina) = (requester("shop", 9_000), sign_up("amina"))
    job = post_job(shop, 6, 1_000).text_at("id")
    ids = task_ids(ask(amina))
    expect answer(amina, ids[3..], "first").json_at("outcomes") == `["paid","paid"]`
    expect answer(amina, [ids[0], ids[3], ids[0]], "second").body
      == `{"outcomes":["paid","already_paid","already_paid"],"balance_kobo":3000}`

    expect shop.get("/jobs/{job}").contains(`"waiting":1,"held":2,"answered":3`)
    page = shop.get("/jobs/{job}/tasks?limit=3")
    expect page.text_at("items.0.answer") == "second" and page.text_at("items.1.stage") == "held"
    expect shop.get("/jobs/{job}/tasks?from={page.text_at("next")}").text_at("items.0.answer")
      == "first"
    expect amina.get("/jobs/{job}/tasks").status() == 404
  })
}

test "a bad answer doesn't spoil its fragment, and can be sent again" with scenarios {
  with_server(() => {
    _ = post_job(requester("shop", 10_000), 10, 1_000)
    amina = sign_up("amina")
    (mine, theirs) = (task_ids(ask(amina)), task_ids(ask(sign_up("bello"))))
    fragment = TextFragment {
      answers: [
        Returned { task: mine[0], answer: " " },
        Returned { task: mine[1], answer: "a".repeat(2_001) },
        Returned { task: theirs[0], answer: "yes" },
        Returned { task: "x".repeat(10_000), answer: "yes" },
        Returned { task: mine[2], answer: "a".repeat(2_000) },
      ],
    }

    expect amina.post("/answers", json.encode(fragment)).json_at("outcomes")
      == `["invalid","invalid","not_held","not_held","paid"]`
    expect answer(amina, mine).int_at("balance_kobo") == 5_000
  })
}

test "choices reach the phone, count toward its bytes, and are the only answers" with scenarios {
  with_server(() => {
    (shop, amina) = (requester("shop", 100_000), sign_up("amina"))
    job = post_questions(shop, questions(5), pay: 500)
    expect job.json_at("choices") == `["yes","no"]`
    expect ask(sign_up("bello"), 1_599, 1_599).text_at("error") == "no_pack"

    pack = ask(amina, 1_600, 1_600)
    expect task_ids(pack).size == 5 and pack.int_at("download_bytes") == 1_600
    for i in 0..5 { expect pack.json_at("tasks.{i}.choices") == `["yes","no"]` }

    task = task_ids(pack)[0]
    answers = ["Yes", "yes ", "x", "no", "x"].map(text => Returned { task, answer: text })
    expect amina.post("/answers", json.encode(TextFragment { answers })).body
      == `{"outcomes":["invalid","invalid","invalid","paid","already_paid"],"balance_kobo":500}`

    expect answer(amina, task_ids(pack)[1..], "x").int_at("balance_kobo") == 500
    expect shop.get("/jobs/{job.text_at("id")}").contains(`"held":4,"answered":1`)
  })
}

test "a job without choices is sent without them, and takes any answer" with scenarios {
  with_server(() => {
    (shop, amina) = (requester("shop", 100_000), sign_up("amina"))
    expect not post_job(shop, 5, 500).contains("choices")
    pack = ask(amina)
    expect pack.int_at("download_bytes") == 1_485 and not pack.contains("choices")
    expect answer(amina, task_ids(pack), "x").int_at("balance_kobo") == 2_500
  })
}

// Answers two tasks, the second with this JSON, and returns the reply.
fn answer_well_and_with(odd: Str) -> Reply {
  _ = post_job(requester("shop", 6_000), 2, 3_000)
  amina = sign_up("amina")
  ids = task_ids(ask(amina))
  answers = `[{"task":"FIRST","answer":"yes"},{"task":"SECOND","answer":ODD}]`
    .replace("FIRST", ids[0])
    .replace("SECOND", ids[1])
    .replace("ODD", odd)
  amina.post("/answers", "\{\"answers\":{answers}\}")
}

test "an answer's escapes are read, and half an emoji is paid for too" with scenarios {
  (sent, saved) = each(
    (`"\u0257aya\n\ud83d\udc4d"`, "ɗaya\n👍"),
    (`"good \ud83d"`, "good \u{fffd}"),
    (`"\udc00"`, "\u{fffd}"),
    (`"\udc00\ud83d"`, "\u{fffd}\u{fffd}"),
  )
  with_server(() => {
    expect answer_well_and_with(sent).body == `{"outcomes":["paid","paid"],"balance_kobo":6000}`
    shop = scenes.log_in("shop")
    listed = shop.get("/jobs/{shop.get("/jobs").text_at("items.0.id")}/tasks")
    expect listed.text_at("items.1.answer") == saved
  })
}

test "an answer that isn't text doesn't cost the worker another" with scenarios {
  deep = "[".repeat(1_000) + "]".repeat(1_000)
  odd: Text = each("null", "true", "5", "1e999", `["yes"]`, `{"a":1}`, deep)
  with_server(() => {
    expect answer_well_and_with(odd).body == `{"outcomes":["paid","invalid"],"balance_kobo":3000}`
  })
}

test "a fragment whose JSON is ambiguous is refused whole" with scenarios {
  with_server(() => { expect answer_well_and_with(`{"a":1,"a":2}`).status() == 400 })
}

test "a good answer is paid from the very end of the longest fragment" with scenarios {
  with_server(() => {
    _ = post_job(requester("shop", 3_000), 1, 3_000)
    amina = sign_up("amina")
    task = task_ids(ask(amina))[0]
    answers = List.filled(999, Returned { task, answer: "" }) + [Returned { task, answer: "yes" }]
    receipt = amina.post("/answers", json.encode(TextFragment { answers }))
    expect receipt.text_at("outcomes.998") == "invalid"
      and receipt.text_at("outcomes.999") == "paid"
    expect receipt.int_at("balance_kobo") == 3_000 and balance(amina) == 3_000
  })
}

test "a fragment of 1,001 answers is refused, and pays nothing" with scenarios {
  with_server(() => {
    _ = post_job(requester("shop", 3_000), 1, 3_000)
    amina = sign_up("amina")
    task = task_ids(ask(amina))[0]
    expect answer(amina, List.filled(1_001, task)).status() == 400 and balance(amina) == 0
  })
}

test "work is still paid when the disk is too full for a new job" with scenarios {
  with_server(() => {
    (shop, amina) = (requester("shop", 90_000), sign_up("amina"))
    _ = post_job(shop, 3, 3_000)
    ids = task_ids(ask(amina))
    main_host().edit_disk(disk => { disk.free_bytes = 0 })
    expect List.filled_by(20, _ => post_job(shop, 1_000, 1).status()).last() == 507
    expect answer(amina, ids).int_at("balance_kobo") == 9_000
  })
}

test "a stranger's fragments don't use up the room that's kept for answers" with scenarios {
  set_time_limit(120s)
  with_server(() => {
    (shop, amina, stranger) = (requester("shop", 90_000), sign_up("amina"), sign_up("stranger"))
    _ = post_job(shop, 3, 3_000)
    ids = task_ids(ask(amina))
    main_host().edit_disk(disk => { disk.free_bytes = 0 })
    expect post_job(shop, 1_000, 1).status() == 507  // This opens the store's reserve.

    nonsense = List.filled<Text>(100, "?")
    for key in 0..1_000 {
      _ = answer(stranger.with_header("idempotency-key", "{key}"), nonsense)
    }

    expect answer(amina, ids).status() == 200 and balance(amina) == 9_000
  })
}

test "whatever fails, work is paid once and an acknowledged payment is kept" with scenarios {
  set_time_limit(120s)
  with_server(() => {
    (shop, amina) = (requester("shop", 9_000), sign_up("amina"))
    _ = post_job(shop, 4, 1_000)
    ids = task_ids(ask(amina))
    replies = simulate(() => tasks.map_index(3, i => answer(amina, ids[i..i + 2])))

    kept = balance(amina)
    for i, reply in replies {
      again = answer(amina, ids[i..i + 2])
      if reply.end is :status(200) {
        expect reply.int_at("balance_kobo") <= kept
        expect again.json_at("outcomes") == `["already_paid","already_paid"]`
      }
    }

    power_loss()
    start([])
    expect balance(amina) == 4_000 and balance(shop) == 5_000
  })
}

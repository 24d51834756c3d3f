import server/scenarios { anonymous, move_clock, wait }
import server/two_worlds
import ./scenes {
  add_file, answer, ask, balance, checks, post_job, post_questions, redo_job, requester, sign_up,
  task_ids, with_server,
}

test "a worker sees what each pack and all of them left after data costs" with scenarios {
  with_server(() => {
    (shop, amina) = (requester("shop", 20_000), sign_up("amina"))
    catalog = add_file(shop, "c".repeat(90_000))
    _ = post_job(shop, 20, 1_000, [catalog])

    // At this price, each 10,000 bytes or part of that costs a kobo.
    ids = task_ids(ask(amina, kobo_per_mb: 100))
    expect amina.get("/earnings").body == `{"earned_kobo":0,"data_cost_kobo":10,"net_kobo":-10}`
    expect amina.get("/packs").text_at("items.0.status") == "open"
    _ = answer(amina, ids)

    _ = answer(amina, task_ids(ask(amina, stored: [catalog], kobo_per_mb: 100))[..2])
    move_clock(25h)
    wait(5s)

    packs = amina.get("/packs")
    expect packs.text_at("items.0.status") == "expired" and packs.int_at("items.0.answered") == 2
    expect packs.int_at("items.0.earnings.net_kobo") == 1_999
    expect packs.text_at("items.1.status") == "finished"
    expect packs.int_at("items.1.earnings.net_kobo") == 4_990
    expect amina.get("/earnings").body == `{"earned_kobo":7000,"data_cost_kobo":11,"net_kobo":6989}`

    bello = sign_up("bello")
    expect bello.get("/earnings").body == `{"earned_kobo":0,"data_cost_kobo":0,"net_kobo":0}`
    expect bello.get("/packs").int_at("items.size") == 0
    expect bello.get("/packs/{packs.text_at("items.0.id")}").status() == 404

    expect scenes.transfer("wages", amina, "payout", 7_000).status() == 201
    expect balance(amina) == 0 and amina.get("/earnings").int_at("net_kobo") == 6_989
  })
}

// Bello has two packs of his own, so that his totals, his list and its cursor all have something
// that a leak could change.
test "another worker can't tell that Amina took a pack and was paid" with scenarios {
  set_time_limit(120s)
  two_worlds.run(
    with_server,
    worlds => {
      (shop, rival) = (requester("shop", 50_000), requester("rival", 50_000))
      (amina, bello) = (sign_up("amina"), sign_up("bello"))
      _ = post_job(shop, 20, 1_000, [add_file(shop, "catalog")])
      _ = answer(bello, task_ids(ask(bello)))
      _ = answer(bello, task_ids(ask(bello))[..3])

      pack = worlds.secretly(owner: amina, outsiders: [bello, rival, anonymous()], () => {
        given = ask(amina)
        _ = answer(amina, task_ids(given)[..2], "Amina's answer")
        given
      })

      _ = answer(bello, task_ids(pack))
      _ = bello.get("/packs/{pack.text_at("id")}")
      _ = bello.get("/packs?from={bello.get("/packs?limit=1").text_at("next")}")
    },
    except: ["POST /packs"],
  )  // A new pack rightly lacks the tasks that others have taken.
}

test "a requester can't tell who did their tasks, or what that worker pays for data"
    with scenarios {
  set_time_limit(120s)
  two_worlds.run(with_server, worlds => {
    (shop, amina, bello) = (requester("shop", 50_000), sign_up("amina"), sign_up("bello"))
    _ = post_job(shop, 2, 1_000, [add_file(shop, "catalog")])
    checked = post_questions(shop, checks(3, "no")).text_at("id")
    _ = worlds.secretly_either(
      owner: amina,
      outsiders: [shop, anonymous()],
      () => answer(amina, task_ids(ask(amina, kobo_per_mb: 9_000))[..4]),
      () => answer(bello, task_ids(ask(bello, kobo_per_mb: 50))[..4]),
    )
    expect redo_job(shop, checked).status() == 201
  })
}

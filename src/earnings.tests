import server/scenarios { move_clock, wait }
import ./scenes {
  add_file, answer, ask, balance, post_job, requester, sign_up, task_ids, with_server,
}

test "a worker sees what each pack and all of them left after data costs" with scenarios {
  with_server(() => {
    (shop, amina) = (requester("shop", 20_000), sign_up("amina"))
    catalog = add_file(shop, "c".repeat(90_000))
    _ = post_job(shop, 20, 1_000, [catalog])

    // At this price, each 10,000 bytes or part of that costs a kobo.
    ids = task_ids(ask(amina, kobo_per_mb: 100))
    expect amina.get("/earnings").body == `{"earned_kobo":0,"data_cost_kobo":10,"net_kobo":-10}`
    expect amina.get("/packs").text_at("items.0.status") == "open"
    _ = answer(amina, ids)

    _ = answer(amina, task_ids(ask(amina, stored: [catalog], kobo_per_mb: 100))[..2])
    move_clock(25h)
    wait(5s)

    packs = amina.get("/packs")
    expect packs.text_at("items.0.status") == "expired" and packs.int_at("items.0.answered") == 2
    expect packs.int_at("items.0.earnings.net_kobo") == 1_999
    expect packs.text_at("items.1.status") == "finished"
    expect packs.int_at("items.1.earnings.net_kobo") == 4_990
    expect amina.get("/earnings").body == `{"earned_kobo":7000,"data_cost_kobo":11,"net_kobo":6989}`

    bello = sign_up("bello")
    expect bello.get("/earnings").body == `{"earned_kobo":0,"data_cost_kobo":0,"net_kobo":0}`
    expect bello.get("/packs").int_at("items.size") == 0
    expect bello.get("/packs/{packs.text_at("items.0.id")}").status() == 404

    expect scenes.transfer("wages", amina, "payout", 7_000).status() == 201
    expect balance(amina) == 0 and amina.get("/earnings").int_at("net_kobo") == 6_989
  })
}

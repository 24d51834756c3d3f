// Tests that find every route by themselves. Each feature's own scenes are beside its module.
import server/access_test { Customer }
import server/request_search
import server/scenarios
import ./scenes {
  add_file, answer, ask, log_in, post_job, post_tasks, requester, sign_up, task_ids, transfer,
  with_server,
}

// A customer here is a requester, and a worker who holds all of their remaining tasks.
fn set_up_customer(name: Str) -> Customer {
  (shop, spare, worker) = (requester(name, 100_000), log_in(name), sign_up("{name}worker"))
  _ = transfer("{name} refund", shop, "payout", 1)
  photo = add_file(shop, "a photo of {name}")
  unwanted = post_job(shop, 1, 3_000, [photo]).text_at("id")
  _ = shop.post("/jobs/{unwanted}/cancel", "")
  _ = post_tasks(shop, 3_000, [[photo], [photo]], prompt: "Is this {name}?")

  // Any worker may take any requester's tasks, which would rightly mix two customers. So this phone
  // has the photo already, and room for these two tasks alone.
  pack = ask(worker, allowance: 1_350, stored: [photo])
  _ = answer(worker, task_ids(pack)[..1], "It is {name}.")
  Customer {
    people: [shop, worker],
    staff: [scenes.operator()],
    staff_only: ["/transfers", "/accounts"],
    leavers: [(spare, spare.new_request("POST", "/logout", ""))],
  }
}

test "each route keeps customers apart" with scenarios {
  set_time_limit(5m)

  // A phone that has a requester's file is meant to be given that requester's tasks.
  access_test.run(with_server, set_up_customer, [:shared("POST /packs")])
}

test "no sequence of requests breaks a rule" (seed: request_search.Seed) with scenarios {
  set_time_limit(5m)
  request_search.run(with_server, seed, set_up_customer)
}

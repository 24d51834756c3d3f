// Tests that find every route by themselves. Each feature's own scenes are beside its module.
import server/access_test { Customer }
import server/request_search
import server/scenarios
import ./scenes { log_in, sign_up, with_server }

fn set_up_customer(name: Str) -> Customer {
  (member, spare) = (sign_up(name), log_in(name))
  _ = scenes.transfer(name, member, "deposit", 100_000)
  _ = scenes.transfer("{name} refund", member, "payout", 1)
  _ = scenes.post_job(member, 3, 5_000, [scenes.add_file(member, "a photo of {name}")])
  Customer {
    people: [member],
    staff: [scenes.operator()],
    staff_only: ["/transfers", "/accounts"],
    leavers: [(spare, spare.new_request("POST", "/logout", ""))],
  }
}

test "each route keeps customers apart" with scenarios {
  set_time_limit(5m)
  access_test.run(with_server, set_up_customer)
}

test "no sequence of requests breaks a rule" (seed: request_search.Seed) with scenarios {
  request_search.run(with_server, seed, set_up_customer)
}

// What a member can use up by sending one request over and over. These go by the routes that the
// server has, so a new one fails them until it has a sample here.
import server/scenarios {
  Call, anonymous, count_writes_containing, served_routes, start, stored_rows, wait,
}
import ./scenes { ask, careless_work, post_job, sign_up, task_ids, with_server }

// A request that's accepted, at least at first, for each route that writes.
fn samples() -> Map<Text, Call> {
  (shop, _, job) = careless_work()
  (bello, chidi, leaver) = (sign_up("bello"), sign_up("chidi"), sign_up("leaver"))
  unwanted = post_job(shop, 1, 1).text_at("id")
  member = shop.get("/account").text_at("member")
  deposit = `{"reference":"again","direction":"deposit","kobo":1,"member":"` + member + `"}`
  fragment = `{"answers":[{"answer":"yes","task":"` + task_ids(ask(bello))[0] + `"}]}`
  new_job = `{"title":"Rice","pay_kobo":1,"tasks":[{"prompt":"Sealed?"}]}`
  login = "name=musa&password=musa+password"
  Map.of_pairs([
    ("/join", anonymous().new_request("POST", "/join", login, :form)),
    ("/login", anonymous().new_request("POST", "/login", login, :form)),
    ("/logout", leaver.new_request("POST", "/logout", "")),
    ("/transfers", scenes.operator().new_request("POST", "/transfers", deposit)),
    ("/files", shop.new_request("POST", "/files", "a photo", :text)),
    ("/jobs/:id/pay", shop.new_request("POST", "/jobs/{job}/pay", `{"pay_kobo":2400}`)),
    ("/jobs/:id/redo", shop.new_request("POST", "/jobs/{job}/redo", "")),
    ("/jobs/:id/drop-checks", shop.new_request("POST", "/jobs/{job}/drop-checks", "")),
    ("/jobs/:id/cancel", shop.new_request("POST", "/jobs/{unwanted}/cancel", "")),
    ("/packs", chidi.new_request("POST", "/packs", `{"free_bytes":9000,"allowance_bytes":9000}`)),
    ("/answers", bello.new_request("POST", "/answers", fragment)),
    ("/jobs", shop.new_request("POST", "/jobs", new_job)),  // last, as it uses up the quota
  ])
}

fn samples_of_every_route() -> Map<Text, Call> {
  calls = samples()
  writing = served_routes().filter(((method, _)) => method != "GET").map(((_, path)) => path)
  expect calls.keys().sorted() == writing.sorted()
  calls
}

fn send_under(call: Call, key: Str) -> scenarios.Reply {
  header: (Text, Text) = ("idempotency-key", key)
  Call { ..call, headers: call.headers + [header] }.send()
}

// Sends a request under new idempotency keys, and returns the statuses.
fn repeat(call: Call, times: Size, round: Str) -> List<Int> {
  List.filled_by(times, i => send_under(call, "{call.path} {round} {i}").status())
}

// The first round is long enough to reach a member's 20 sessions, and the shop's quota of tasks.
test "no request goes on using memory as it's repeated" with scenarios {
  set_time_limit(120s)
  with_server(() => {
    start(["TASK_QUOTA=30"])
    var growing = List<Text>()
    for route, call in samples_of_every_route() {
      expect repeat(call, 25, "first")[0] < 300
      wait(2m)  // A rate limit only slows a flood down.
      rows = stored_rows().size
      _ = repeat(call, 5, "second")
      if stored_rows().size > rows { growing.push(route) }
    }

    expect growing == []
  })
}

test "a job, a redo, a pack and a transfer give their first reply to a repeated key"
    with scenarios {
  with_server(() => {
    calls = samples()
    for route in ["/jobs", "/jobs/:id/redo", "/packs", "/transfers"] {
      (first, again) = (send_under(calls[route], route), send_under(calls[route], route))
      expect first.status() == 201 and again.status() == 201 and again.body == first.body
    }
  })
}

test "a change of pay, a cancel and a drop-checks ignore their key" with scenarios {
  with_server(() => {
    shop = scenes.requester("shop", 100_000).with_header("idempotency-key", "k")
    job = post_job(shop, 10, 2_500).text_at("id")
    for pay in [1_000, 2_000] {
      expect scenes.set_pay(shop, job, pay).int_at("pay_kobo") == pay
    }

    expect scenes.drop_checks_of(shop, job).json_at("checks_dropped") == "true"
    expect shop.post("/jobs/{job}/cancel", "").int_at("canceled") == 10
  })
}

// Tasks are most of what's stored, and one request may write a thousand. Each prompt here begins
// with "Sealed?". The pay is switched each time, so that no change of it is the same as the last.
test "no request has tasks written to disk over 30 times a minute" with scenarios {
  set_time_limit(120s)
  with_server(() => {
    start(["TASK_QUOTA=30"])
    var unlimited = List<Text>()
    for route, call in samples_of_every_route() {
      var writes = 0
      for i in 0..40 {
        before = count_writes_containing("Sealed?")
        _ = Call { ..call, body: call.body.replace("2400", "240{i % 2}") }.send()
        if count_writes_containing("Sealed?") > before { writes += 1 }
      }

      if writes > 30 { unlimited.push(route) }
    }

    expect unlimited == []
  })
}

import server/scenarios { anonymous, kill, start }
import ./scenes { requester, sign_up, try_enter, with_server }

test "a new member has an empty account, and can log in after a crash" with scenarios {
  with_server(() => {
    expect sign_up("amina").get("/account").int_at("balance_kobo") == 0
    expect anonymous().get("/account").status() == 401
    kill()
    start([])
    expect scenes.log_in("amina").get("/account").status() == 200
  })
}

test "logging out ends just that session, even after a restart" with scenarios {
  with_server(() => {
    (first, second) = (sign_up("amina"), scenes.log_in("amina"))
    expect first.post("/logout", "").status() == 204
    for _ in 0..2 {
      expect first.get("/account").status() == 401 and second.get("/account").status() == 200
      start([])
    }
  })
}

test "a name that's taken can't be had in capitals" with scenarios {
  with_server(() => {
    _ = sign_up("amina")
    expect try_enter("/join", "AMINA", "another long password").status() == 409
  })
}

test "the operator's pages list each member whose money has moved, once" with scenarios {
  with_server(() => {
    _ = scenes.post_job(requester("shop", 100), 1, 1)
    _ = requester("rival", 1)
    _ = sign_up("amina")

    operator = scenes.operator()
    first = operator.get("/accounts?limit=1")
    last = operator.get("/accounts?limit=1&from={first.text_at("next")}")
    expect first.int_at("items.size") == 1 and last.int_at("items.size") == 1
    expect [first, last].map(page => page.text_at("items.0.name")).sorted() == ["rival", "shop"]
    expect not last.body.contains(`"next"`)
  })
}

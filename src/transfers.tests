import tasks
import server/scenarios
import ./scenes { balance, sign_up, transfer, with_server }

test "a reference moves money once" with scenarios {
  with_server(() => {
    shop = sign_up("shop")
    expect transfer("bank-1", shop, "deposit", 900).status() == 201
    expect transfer("bank-1", shop, "deposit", 900).status() == 200
    expect transfer("bank-1", shop, "deposit", 901).text_at("error") == "reference_used"
    expect transfer("bank-2", shop, "deposit", 0).status() == 400
    expect balance(shop) == 900
  })
}

test "a transfer has limits, and only one that's accepted uses up its reference" with scenarios {
  with_server(() => {
    (shop, rival) = (sign_up("shop"), sign_up("rival"))
    (longest, most) = ("r".repeat(200), 1_000_000_000_000)
    expect transfer(longest, shop, "deposit", most).status() == 201
    for reference in ["", longest + "r"] {
      expect transfer(reference, shop, "deposit", 1).status() == 400
    }

    expect transfer("more", shop, "deposit", most + 1).status() == 400
    for (member, direction) in [(rival, "deposit"), (shop, "payout")] {
      reused = transfer(longest, member, direction, most)
      expect reused.status() == 409 and reused.text_at("error") == "reference_used"
    }

    overdrawn = transfer("out", rival, "payout", 1)
    expect overdrawn.status() == 402 and overdrawn.text_at("error") == "low_balance"
    expect transfer("out", shop, "payout", 1).status() == 201
    expect balance(shop) == 999_999_999_999 and balance(rival) == 0
  })
}

test "of two payouts that race for one balance, one is refused" with scenarios {
  with_server(() => {
    shop = sign_up("shop")
    _ = transfer("in", shop, "deposit", 900)
    statuses = simulate(
      only: [],
      () => tasks.map_index(2, i => transfer("out-{i}", shop, "payout", 900).status()),
    )
    expect statuses.sorted() == [201, 402] and balance(shop) == 0
  })
}

test "only the operator records transfers and lists accounts" with scenarios {
  with_server(() => {
    (shop, operator) = (sign_up("shop"), scenes.operator())
    body = `{"reference":"r","member":"nobody","direction":"deposit","kobo":5}`
    expect shop.post("/transfers", body).status() == 403 and shop.get("/accounts").status() == 403
    expect operator.post("/transfers", body).text_at("error") == "unknown_member"
    _ = transfer("in", shop, "deposit", 900)
    expect operator.get("/accounts").json_at("items.0") == shop.get("/account").body
  })
}

import tasks
import server/scenarios
import ./scenes { add_file, balance, post_job, requester, with_server }

test "posting a job sets its pay aside" with scenarios {
  with_server(() => {
    shop = requester("shop", 1_000)
    id = post_job(shop, 3, 300, [add_file(shop, "catalog")]).text_at("id")
    expect shop.get("/jobs/{id}").int_at("tasks") == 3 and balance(shop) == 100
    expect shop.get("/jobs").text_at("items.0.id") == id
  })
}

test "a job that's refused leaves nothing behind" with scenarios {
  with_server(() => {
    shop = requester("shop", 1_000)
    not_mine = add_file(requester("rival", 1), "catalog")
    expect post_job(shop, 4, 300).text_at("error") == "low_balance"
    expect post_job(shop, 1, 300, [not_mine]).text_at("error") == "unknown_file"
    expect post_job(shop, 0, 300).status() == 400 and post_job(shop, 1, 0).status() == 400
    expect shop.get("/jobs").int_at("items.size") == 0 and balance(shop) == 1_000
  })
}

test "two jobs can't spend the same money" with scenarios {
  with_server(() => {
    shop = requester("shop", 1_000)
    statuses = simulate(only: [], () => tasks.map_index(2, _ => post_job(shop, 2, 500).status()))
    expect statuses.sorted() == [201, 402] and balance(shop) == 0
  })
}

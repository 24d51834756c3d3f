import server/scenarios { anonymous }
import server/two_worlds
import ./scenes {
  add_file, answer, ask, balance, checks, ids_on, post_job, post_questions, questions, redo_job,
  requester, set_pay, sign_up, task_ids, with_server,
}

test "jobs are listed newest first, 50 to a page unless 1 to 200 are asked for" with scenarios {
  with_server(() => {
    shop = requester("shop", 100)
    newest_first = List.filled_by(51, _ => post_job(shop, 1, 1).text_at("id")).reversed()
    first = shop.get("/jobs")
    expect ids_on(first) == newest_first[..50]

    last = shop.get("/jobs?from={first.text_at("next")}")
    expect ids_on(last) == newest_first[50..] and not last.body.contains(`"next"`)
    expect ids_on(shop.get("/jobs?limit=200")) == newest_first
    for limit in [0, 201] { expect shop.get("/jobs?limit={limit}").status() == 400 }
  })
}

test "a check is paid whether it's right or wrong, and its job counts both" with scenarios {
  with_server(() => {
    (shop, amina) = (requester("shop", 100_000), sign_up("amina"))
    job = post_questions(shop, checks(1, "no") + checks(3, "yes") + questions(1)).text_at("id")
    ids = task_ids(ask(amina))
    expect answer(amina, ids[..3] + ids[4..]).int_at("balance_kobo") == 10_000
    expect shop.get("/jobs/{job}").contains(`"checks_right":2,"checks_wrong":1`)

    listed = shop.get("/jobs/{job}/tasks")
    expect listed.text_at("items.0.expected") == "no" and listed.text_at("items.0.answer") == "yes"
    expect not listed.json_at("items.4").contains("expected") and balance(shop) == 87_500
  })
}

test "a rival can't tell that the shop uploaded a file and posted a job" with scenarios {
  set_time_limit(120s)
  two_worlds.run(
    with_server,
    worlds => {
      (shop, rival) = (requester("shop", 50_000), requester("rival", 50_000))
      _ = post_job(rival, 2, 1_000, [add_file(rival, "catalog")])
      job = worlds.secretly(owner: shop, outsiders: [rival, anonymous()], () => {
        post_job(shop, 2, 1_000, [add_file(shop, "catalog"), add_file(shop, "a new product")])
      })

      _ = redo_job(rival, job.text_at("id"))
      _ = set_pay(rival, job.text_at("id"), 500)
    },
    except: ["POST /packs"],
  )  // Any member may be given the shop's tasks to do.
}

// Scenes in which phones ask the whole server for packs. The search's tests are in search.tests,
// and those of the step that follows it are in packs.tests.
import tasks
import server/scenarios { Reply, kill, move_clock, start, wait }
import ./scenes {
  Question, add_file, add_sized_file, ask, listed_ids, post_job, post_questions, requester, sign_up,
  task_ids, with_server,
}

fn size_on_wire(reply: Reply) -> Int {
  "HTTP/1.1 201 Created\r\n\r\n".size + reply.header_text.size + reply.body.size
}

test "all that a phone receives fits in the bytes that it stated" with scenarios {
  (free, allowance) = each((35_000, 1_000_000), (1_000_000, 35_000))
  with_server(() => {
    (shop, amina) = (requester("shop", 100_000), sign_up("amina"))
    catalog = add_file(shop, "c".repeat(10_000))
    photos = ["1", "2", "3", "4"].map(n => add_file(shop, n.repeat(3_000)))
    prompt = "?" + "\u{1}".repeat(999)  // JSON makes this six times as long.
    asked = photos.map(photo => Question { prompt, files: [catalog, photo] })
    _ = post_questions(shop, asked, 2_000, choices: none)

    pack = ask(amina, free, allowance)
    expect task_ids(pack).size == 2 and pack.int_at("downloads.size") == 3
    files = List.filled_by(3, i => amina.get("/files/{pack.text_at("downloads.{i}.sha256")}"))
    expect files.sum(file => file.body.size) == 16_000
    expect size_on_wire(pack) + files.sum(size_on_wire) <= pack.int_at("download_bytes") <= 35_000
    expect amina.get("/files/{photos[3]}").status() == 404
  })
}

test "a phone gets the tasks whose file it has, and downloads nothing" with scenarios {
  with_server(() => {
    shop = requester("shop", 100_000)
    (rice, soap) = (add_file(shop, "rice"), add_file(shop, "soap"))
    for catalog in [rice, soap] { _ = post_job(shop, 5, 1_000, [catalog]) }

    pack = ask(sign_up("amina"), stored: [soap])
    expect task_ids(pack).size == 5
      and pack.json_at("downloads") == "[]"
      and not pack.contains(rice)
  })
}

test "a stray task doesn't crowd out a job whose catalog nearly fills the phone" with scenarios {
  with_server(() => {
    shop = requester("shop", 100_000)
    _ = post_job(shop, 20, 500, [add_file(shop, "c".repeat(270_000))])
    _ = post_job(shop, 1, 500, [add_file(shop, "p".repeat(50_000))])
    pack = ask(sign_up("amina"), free: 280_000)
    expect pack.status() == 201 and pack.int_at("pay_kobo") == 2_500
  })
}

test "a job that fits and pays isn't hidden by a bulkier one and a cheaper one" with scenarios {
  with_server(() => {
    shop = requester("shop", 100_000)
    for (pay, photo_bytes) in [(500, 10_000), (900, 45_000)] {
      photos = List.filled_by(5, i => add_file(shop, "{i}".repeat(photo_bytes)))
      _ = post_questions(shop, photos.map(photo => Question { files: [photo] }), pay, choices: none)
    }

    _ = post_job(shop, 5, 100)
    pack = ask(sign_up("amina"), free: 58_000)
    expect pack.status() == 201 and pack.int_at("pay_kobo") == 2_500
  })
}

// Posts a job whose tasks share a catalog, and each have a photo of their own. Returns their ids.
fn post_with_photos(
  shop: scenarios.TestClient,
  count: Size,
  pay: Int,
  catalog_bytes: Size,
  photo_bytes: Size,
) -> List<Text> {
  shared_file = add_sized_file(shop, "catalog", catalog_bytes)
  photos = List.filled_by(count, i => add_sized_file(shop, "photo {i}", photo_bytes))
  asked = photos.map(photo => Question { files: [shared_file, photo] })
  listed_ids(shop, post_questions(shop, asked, pay, choices: none))
}

test "a job that nearly fills the phone isn't hidden by one better-paid task" with scenarios {
  with_server(() => {
    shop = requester("shop", 100_000)
    ids = post_with_photos(shop, 8, 500, 1_500_000, 250_000)
    _ = post_with_photos(shop, 1, 600, 500_000, 60_000)
    pack = ask(sign_up("amina"), 3_000_000, 3_000_000)
    expect pack.status() == 201 and task_ids(pack) == ids[..5]
    expect pack.int_at("pay_kobo") == 2_500 and pack.int_at("data_cost_kobo") == 138
  })
}

test "a newcomer gets just enough cheap tasks to meet the margin, if they fit" with scenarios {
  with_server(() => {
    ids = post_with_photos(requester("shop", 100_000), 60, 300, 3_000_000, 60_000)
    amina = sign_up("amina")
    expect ask(amina, 3_450_000, 3_450_000).text_at("error") == "no_pack"

    pack = ask(amina, 20_000_000, 20_000_000)
    expect pack.status() == 201 and task_ids(pack) == ids[..8]
    expect pack.int_at("pay_kobo") == 2_400 and pack.int_at("data_cost_kobo") == 175

    _ = scenes.answer(amina, ids[..8])
    expect task_ids(ask(amina, 20_000_000, 20_000_000)).size == 16
  })
}

test "a pack goes over its worker's limit to 25 tasks, and no further" with scenarios {
  with_server(() => {
    (shop, amina) = (requester("shop", 100_000), sign_up("amina"))
    cheaper = post_job(shop, 60, 80).text_at("id")
    expect ask(amina).text_at("error") == "no_pack"

    _ = shop.post("/jobs/{cheaper}/cancel", "")
    _ = post_job(shop, 60, 81)
    pack = ask(amina)
    expect pack.status() == 201 and task_ids(pack).size == 25
  })
}

test "a pack goes over its worker's limit only if there's none within it" with scenarios {
  with_server(() => {
    shop = requester("shop", 100_000)
    for (count, pay) in [(60, 300), (2, 600)] { _ = post_job(shop, count, pay) }
    first = ask(sign_up("amina"))
    expect task_ids(first).size == 5 and first.int_at("pay_kobo") == 2 * 600 + 3 * 300
    second = ask(sign_up("bello"))
    expect second.status() == 201
    expect task_ids(second).size == 7 and second.int_at("pay_kobo") == 7 * 300
  })
}

test "newcomers who ask at once each get just enough cheap tasks, from any jobs" with scenarios {
  with_server(() => {
    shop = requester("shop", 100_000)
    for _ in 0..7 { _ = post_job(shop, 3, 300) }
    workers = [sign_up("amina"), sign_up("bello"), sign_up("chidi")]
    given = simulate(only: [], () => tasks.map_index(3, i => ask(workers[i]))).map(task_ids)
    expect given.all(ids => ids.size == 7) and Set.of(given.flat_map(ids => ids)).size == 21
  })
}

test "a file counts once, though a task names it twice and two requesters upload it"
    with scenarios {
  with_server(() => {
    for name in ["shop", "rival"] {
      shop = requester(name, 10_000)
      catalog = add_file(shop, "c".repeat(10_000))
      _ = post_job(shop, 1, 3_000, [catalog, catalog])
    }

    pack = ask(sign_up("amina"), allowance: 13_000)
    expect task_ids(pack).size == 2 and pack.int_at("downloads.size") == 1
    expect pack.int_at("tasks.0.files.size") == 1
  })
}

test "a pack has to pay the margin on top of the phone's own price of data" with scenarios {
  with_server(() => {
    (shop, amina) = (requester("shop", 100_000), sign_up("amina"))
    _ = post_job(shop, 2, 1_000)
    expect ask(amina).text_at("error") == "no_pack"  // Its data costs 1 kobo.

    kill()
    start(["MARGIN_KOBO=1999"])
    expect ask(amina, kobo_per_mb: 1_000).text_at("error") == "no_pack"
    expect ask(amina).int_at("data_cost_kobo") == 1
  })
}

test "the operator's price of data and time allowed reach the pack" with scenarios {
  with_server(() => {
    _ = post_job(requester("shop", 100_000), 5, 1_000)
    kill()
    start(["KOBO_PER_MB=1000000", "PACK_HOURS=3"])  // a kobo for each byte
    pack = ask(sign_up("amina"))
    expect pack.int_at("data_cost_kobo") == pack.int_at("download_bytes")
    expect pack.is_time_near("deadline", 3h)
  })
}

test "a worker has one pack at a time, and can fetch it again" with scenarios {
  with_server(() => {
    (shop, amina) = (requester("shop", 100_000), sign_up("amina"))
    job = post_job(shop, 12, 1_000).text_at("id")
    pack = ask(amina.with_header("idempotency-key", "k"))
    expect pack.is_time_near("deadline", 24h)
    expect ask(amina.with_header("idempotency-key", "k")).body == pack.body
    expect ask(amina).text_at("error") == "pack_open"
    expect amina.get("/packs/{pack.text_at("id")}").body == pack.body
    expect shop.get("/jobs/{job}").contains(`"waiting":7,"held":5`)
    expect ask(shop).text_at("error") == "no_pack"  // Nobody is given their own tasks.
  })
}

test "the smallest and largest reports are handled" with scenarios {
  with_server(() => {
    _ = post_job(requester("shop", 100_000), 5, 1_000)
    amina = sign_up("amina")
    expect ask(amina, -1).status() == 400 and ask(amina, stored: ["catalog"]).status() == 400
    expect ask(amina, 0, 0).text_at("error") == "no_pack"
    expect ask(amina, Int.max_value(), Int.max_value(), kobo_per_mb: 1_000_000).status() == 201
  })
}

test "a phone may ask 30 times a minute, and that doesn't stop another" with scenarios {
  with_server(() => {
    (amina, bello) = (sign_up("amina"), sign_up("bello"))
    for _ in 0..30 { expect ask(amina).text_at("error") == "no_pack" }
    expect ask(amina).status() == 429
    expect ask(bello).text_at("error") == "no_pack"

    wait(50s)
    expect ask(amina).status() == 429
    wait(15s)
    expect ask(amina).text_at("error") == "no_pack"
  })
}

test "phones that ask at once get different tasks, and one pack each" with scenarios {
  with_server(() => {
    _ = post_job(requester("shop", 100_000), 15, 1_000)
    workers = [sign_up("amina"), sign_up("bello")]
    replies = simulate(only: [], () => tasks.map_index(4, i => ask(workers[i % 2])))
    given = replies.filter(reply => reply.status() == 201).flat_map(task_ids)
    expect given.size == 10 and Set.of(given).size == 10
  })
}

test "packs grow as a worker finishes them, and shrink when they don't" with scenarios {
  with_server(() => {
    _ = post_job(requester("shop", 100_000), 100, 1_000)
    amina = sign_up("amina")
    for (size, done) in [(5, 5), (10, 10), (20, 14), (14, 0), (7, 0), (5, 5), (10, 10)] {
      ids = task_ids(ask(amina))
      expect ids.size == size
      _ = scenes.answer(amina, ids[..done])
      if done < size {
        move_clock(25h)
        wait(5s)
      }
    }

    expect task_ids(ask(sign_up("bello"))).size == 5
  })
}

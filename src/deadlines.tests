import tasks
import server/scenarios { kill, move_clock, start, wait }
import ./scenes {
  add_file, answer, ask, balance, post_job, requester, sign_up, task_ids, with_server,
}

test "work that's sent just before the deadline is paid, though it arrives after" with scenarios {
  upload_time = each(20s, 5m - 2s)
  with_server(() => {
    _ = post_job(requester("shop", 9_000), 3, 3_000)
    amina = sign_up("amina")
    ids = task_ids(ask(amina))
    move_clock(24h - 1s)
    expect answer(amina.with_slow_body(upload_time).with_timeout(10m), ids).int_at("balance_kobo")
      == 9_000
  })
}

test "tasks go to others only after five minutes' grace, even across a restart" with scenarios {
  with_server(() => {
    (shop, amina, bello) = (requester("shop", 9_000), sign_up("amina"), sign_up("bello"))
    _ = post_job(shop, 3, 3_000)
    ids = task_ids(ask(amina))

    kill()
    move_clock(23h)
    start(["PACK_HOURS=1"])  // A pack keeps the deadline that it was given.
    move_clock(1h + 5m - 10s)
    wait(5s)
    expect ask(bello).text_at("error") == "no_pack"
    expect answer(amina, ids[..1]).json_at("outcomes") == `["paid"]`

    wait(10s)
    expect answer(amina, ids[1..]).json_at("outcomes") == `["not_held","not_held"]`
    expect task_ids(ask(bello)) == ids[1..]
  })
}

test "unanswered tasks go to someone else, even if the server was down at the time" with scenarios {
  with_server(() => {
    (shop, amina, bello) = (requester("shop", 9_000), sign_up("amina"), sign_up("bello"))
    clip = add_file(shop, "clip")
    _ = post_job(shop, 3, 3_000, [clip])
    ids = task_ids(ask(amina))
    _ = answer(amina, ids[..1])

    kill()
    move_clock(25h)
    start([])
    wait(1h + 5s)
    expect amina.get("/files/{clip}").status() == 404
    expect task_ids(ask(bello)) == ids[1..]
    expect answer(amina, ids).json_at("outcomes") == `["already_paid","not_held","not_held"]`
    expect answer(bello, ids).json_at("outcomes") == `["not_held","paid","paid"]`
    expect (balance(amina), balance(bello), balance(shop)) == (3_000, 6_000, 0)
  })
}

test "a late answer that races with the end of its hold is paid to one worker" with scenarios {
  with_server(() => {
    _ = post_job(requester("shop", 9_000), 3, 3_000)
    (amina, bello) = (sign_up("amina"), sign_up("bello"))
    ids = task_ids(ask(amina))
    simulate(only: [], () => {
      move_clock(25h)
      _ = tasks.map_index(3, i => {
        wait(1s * i)
        answer(amina, ids[i..=i])
      })
    })

    wait(5s)
    _ = ask(bello)
    _ = answer(bello, ids)
    expect balance(amina) + balance(bello) == 9_000
  })
}

test "work is paid in the hour after an outage, and the rest is then taken back" with scenarios {
  is_canceled = each(false, true)
  with_server(() => {
    (shop, amina, bello) = (requester("shop", 9_000), sign_up("amina"), sign_up("bello"))
    clip = add_file(shop, "clip")
    job = post_job(shop, 3, 3_000, [clip]).text_at("id")
    pack = ask(amina)
    ids = task_ids(pack)
    if is_canceled { _ = shop.post("/jobs/{job}/cancel", "") }

    kill()
    move_clock(26h)
    start([])
    wait(59m)
    expect amina.get("/packs").text_at("items.0.status") == "open"
    expect amina.get("/packs/{pack.text_at("id")}").body == pack.body  // with the same deadline
    expect amina.get("/files/{clip}").body == "clip"
    expect ask(bello).text_at("error") == "no_pack"
    expect answer(amina, ids[..2]).json_at("outcomes") == `["paid","paid"]`
    expect balance(shop) == 0

    wait(2m)
    expect answer(amina, ids[2..]).json_at("outcomes") == `["not_held"]`
    expect balance(amina) == 6_000
    if is_canceled {
      expect ask(bello).text_at("error") == "no_pack" and balance(shop) == 3_000
    } else {
      expect task_ids(ask(bello)) == ids[2..] and balance(shop) == 0
    }
  })
}

test "each start gives a whole hour, even to a hold that was yet to lapse" with scenarios {
  with_server(() => {
    _ = post_job(requester("shop", 9_000), 3, 3_000)
    amina = sign_up("amina")
    ids = task_ids(ask(amina))

    kill()
    move_clock(23h + 50m)
    start([])
    wait(1h - 10s)
    expect answer(amina, ids[..1]).json_at("outcomes") == `["paid"]`

    start([])
    wait(1h - 10s)
    expect answer(amina, ids[..2]).json_at("outcomes") == `["already_paid","paid"]`
    wait(15s)
    expect answer(amina, ids[2..]).json_at("outcomes") == `["not_held"]`
    expect balance(amina) == 6_000
  })
}

import server/scenarios { kill, start }
import ./scenes { ask, post_job, requester, sign_up, with_server }

test "the server won't start with a setting that's out of range" with scenarios {
  (name, value) = each(
    ("MARGIN_KOBO", -1),
    ("KOBO_PER_MB", 1_000_001),
    ("PACK_HOURS", 0),
    ("PACK_HOURS", 8_761),
    ("TASK_QUOTA", 0),
    ("FILE_QUOTA_BYTES", 0),
  )
  with_server(() => {
    kill()
    refusal = scenarios.run_command("{name}={value}")
    expect refusal.exit_code == 2 and refusal.stderr.contains(name)
  })
}

test "with no margin and free data, one kobo makes a pack, which may have a year" with scenarios {
  with_server(() => {
    start(["MARGIN_KOBO=0", "KOBO_PER_MB=0", "PACK_HOURS=8760"])
    _ = post_job(requester("shop", 1), 1, 1)
    pack = ask(sign_up("amina"))
    expect pack.int_at("pay_kobo") == 1 and pack.int_at("data_cost_kobo") == 0
    expect pack.is_time_near("deadline", 24h * 365)
  })
}

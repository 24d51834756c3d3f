import server/scenarios { anonymous, kill, start }
import ./scenes { sign_up, with_server }

test "a new member has an empty account, and can log in after a crash" with scenarios {
  with_server(() => {
    expect sign_up("amina").get("/account").int_at("balance_kobo") == 0
    expect anonymous().get("/account").status() == 401
    kill()
    start([])
    expect scenes.log_in("amina").get("/account").status() == 200
  })
}

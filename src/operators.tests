import json
import server/scenarios { Reply, TestClient, anonymous, as_user, checkpoint, start }
import ./scenes { balance, sign_up, with_server }

const first_password = "operator password"

// An empty setting is the same as none. Returns whether the log warned of these.
fn restart(name: Str, password: Str) -> Bool {
  since = checkpoint()
  start(["OPERATOR_NAME={name}", "OPERATOR_PASSWORD={password}"])
  since.was_logged("WARNING")
}

fn try_login(name: Str, password: Str) -> Reply {
  anonymous().post("/login", json.object().put("name", name).put("password", password).finish())
}

fn log_in(name: Str, password: Str) -> TestClient {
  as_user(name).with_login(try_login(name, password))
}

// Returns the status.
fn deposit(by: TestClient, member: TestClient, kobo: Int) -> Int {
  body = json.object()
    .put("reference", "{by.name} {balance(member)}")
    .put("member", member.get("/account").text_at("member"))
    .put("direction", "deposit")
    .put("kobo", kobo)
    .finish()
  by.post("/transfers", body).status()
}

test "a new password shuts out the old one and its tokens" with scenarios {
  with_server(() => {
    (shop, leaked) = (sign_up("shop"), log_in("operator", first_password))
    expect deposit(leaked, shop, 10_000) == 201

    expect not restart("operator", "another long password")
    expect try_login("operator", first_password).status() == 401
    expect deposit(leaked, shop, 1) == 401
    expect deposit(log_in("operator", "another long password"), shop, 5_000) == 201
    expect balance(shop) == 15_000

    expect restart("operator", "short")
    expect deposit(log_in("operator", "another long password"), shop, 1) == 201
    expect not restart("", "")
    expect deposit(log_in("operator", "another long password"), shop, 1) == 201
  })
}

test "a new operator replaces the old one, but can't be an ordinary member" with scenarios {
  with_server(() => {
    shop = sign_up("shop")
    expect deposit(log_in("operator", first_password), shop, 10_000) == 201

    expect not restart("hauwa", first_password)
    expect deposit(log_in("hauwa", first_password), shop, 5_000) == 201
    former = log_in("operator", first_password)
    expect deposit(former, shop, 1) == 403 and former.get("/accounts").status() == 403
    expect balance(shop) == 15_000

    expect restart("shop", "another long password")
    expect deposit(log_in("shop", "shop password"), shop, 1) == 403
    expect deposit(log_in("hauwa", first_password), shop, 1) == 201
  })
}

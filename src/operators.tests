import server/scenarios { TestClient, checkpoint, start }
import ./main
import ./scenes { balance, deposit, log_in, sign_up, try_enter, with_server }

const first_password = "operator password"

// An empty setting is the same as none. Returns whether the log warned of these.
fn restart(name: Str, password: Str) -> Bool {
  since = checkpoint()
  start(["OPERATOR_NAME={name}", "OPERATOR_PASSWORD={password}"])
  since.was_logged("WARNING")
}

test "a new password shuts out the old one and its tokens" with scenarios {
  with_server(() => {
    (shop, leaked) = (sign_up("shop"), log_in("operator", first_password))
    expect deposit(shop, 10_000, by: leaked) == 201

    expect not restart("operator", "another long password")
    expect try_enter("/login", "operator", first_password).status() == 401
    expect deposit(shop, 1, by: leaked) == 401
    expect deposit(shop, 5_000, by: log_in("operator", "another long password")) == 201
    expect balance(shop) == 15_000

    expect restart("operator", "short")
    expect deposit(shop, 1, by: log_in("operator", "another long password")) == 201
    expect not restart("", "")
    expect deposit(shop, 1, by: log_in("operator", "another long password")) == 201
  })
}

test "a new operator replaces the old one, but can't be an ordinary member" with scenarios {
  with_server(() => {
    shop = sign_up("shop")
    expect deposit(shop, 10_000, by: log_in("operator", first_password)) == 201

    expect not restart("hauwa", first_password)
    expect deposit(shop, 5_000, by: log_in("hauwa", first_password)) == 201
    former = log_in("operator", first_password)
    expect deposit(shop, 1, by: former) == 403 and former.get("/accounts").status() == 403
    expect balance(shop) == 15_000

    expect restart("shop", "another long password")
    expect deposit(shop, 1, by: log_in("shop", "shop password")) == 403
    expect deposit(shop, 1, by: log_in("hauwa", first_password)) == 201
  })
}

test "an operator who is named by an e-mail address can be given a new password" with scenarios {
  with_server(() => {
    for password in [first_password, "another long password", "a third password"] {
      expect not restart("h@kano.ng", password)
      expect log_in("h@kano.ng", password).get("/accounts").status() == 200
    }
  })
}

test "a new service doesn't start without its operator" with scenarios {
  (name, password) = each(("operator", "short"), ("operator", ""), ("no/slash", first_password))
  scenarios.run(main.main, autostart: false, () => {
    refusal = scenarios.run_command("OPERATOR_NAME={name} OPERATOR_PASSWORD='{password}'")
    expect refusal.exit_code == 2 and refusal.stderr.contains("OPERATOR_")
  })
}

test "a password is replaced even on a full disk" with scenarios {
  with_server(() => {
    leaked = log_in("operator", first_password)
    scenarios.main_host().edit_disk(disk => { disk.free_bytes = 0 })
    _ = restart("operator", "another long password")
    expect leaked.get("/accounts").status() == 401
    expect log_in("operator", "another long password").get("/accounts").status() == 200
  })
}

test "whatever fails during a start, there's just one operator" with scenarios {
  set_time_limit(120s)
  with_server(() => {
    former = log_in("operator", first_password)
    simulate(() => start(["OPERATOR_NAME=hauwa"]))
    _ = restart("", "")
    has_hauwa = try_enter("/login", "hauwa", first_password).status() == 200
    expect former.get("/accounts").status() == if has_hauwa { 403 } else { 200 }
    if has_hauwa {
      expect log_in("hauwa", first_password).get("/accounts").status() == 200
    }
  })
}

table Name    | setting: Str | account: Str {
  operator    | "operator"   | "operator"
  capitals    | "OPERATOR"   | "operator"
  hauwa       | "h@kano.ng"  | "h@kano.ng"
  shop        | "shop"       | "shop"
  unconfirmed | "a@kano.ng"  | "a@kano.ng"
  bad         | "no/slash"   | ""
  unset       | ""           | ""
}

table Password | setting: Str            | is_allowed: Bool {
  first        | "operator password"     | true
  second       | "another long password" | true
  short        | "short"                 | false
  unset        | ""                      | false
}

type Starts = List<(Name, Password)> where it.size <= 4

// Who should be able to do what. `tokens` has each that's been given, and whether it still works.
data Model {
  operator: Text = "operator",
  passwords: Map<Text, Text>,
  tokens: List<(TestClient, Bool)> = [],
}

// Returns whether the log should warn.
fn Model.start(edit self, name: Name, password: Password) -> Bool {
  if name is :unset { return false }
  is_a_members = @passwords.has(name.account) and name.account != @operator
  if is_a_members or name is :bad or not password.is_allowed { return true }

  // The operator may have to log in again even if the password is the same.
  if @passwords.get(name.account) == password.setting {
    @tokens.retain(token => token.0.name != name.account)
  }

  @operator = name.account
  @passwords[name.account] = password.setting
  for edit token in @tokens {
    if token.0.name == name.account { token.1 = false }
  }

  false
}

fn Model.check(edit self, shop: TestClient) {
  for name, password in @passwords {
    for other in Password.all.filter(it => it.is_allowed and it.setting != password) {
      expect try_enter("/login", name, other.setting).status() == 401
    }

    @tokens.push((log_in(name, password), true))
  }

  for (client, works) in @tokens {
    expected = if not works { 401 } else if client.name == @operator { 201 } else { 403 }
    expect deposit(shop, 1, by: client) == expected
  }
}

test "after any starts, only the current operator's password and tokens record a transfer" (
  starts: Starts,
) with scenarios {
  set_time_limit(5m)
  with_server(() => {
    shop = sign_up("shop")
    _ = sign_up("a@kano.ng")
    var model = Model { passwords: Map() }
    for name in ["operator", "shop", "a@kano.ng"] { model.passwords[name] = "{name} password" }
    model.check(shop)
    for (name, password) in starts {
      expect restart(name.setting, password.setting) == model.start(name, password)
      model.check(shop)
    }
  })
}

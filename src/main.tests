// Tests that cross all of the features. Each feature's own scenes are beside its module.
import server/access_test { Customer }
import server/request_search
import server/scenarios { TestClient, anonymous, move_clock, power_loss, start, wait }
import ./scenes {
  Question, add_file, answer, ask, balance, listed_ids, listed_pay, log_in, post_job,
  post_questions, redo_job, requester, set_pay, sign_up, task_ids, transfer, with_server,
}

test "the health check needs no token" with scenarios {
  with_server(() => { expect anonymous().get("/healthz").status() == 200 })
}

// Three of them have been redone, and one is still to be. No task is left waiting.
fn leave_suspect_tasks(shop: TestClient, name: Str, photo: Str) {
  (yes, no) = ("yes {name}", "no {name}")
  check = Question { files: [photo], expected: no }
  posted = post_questions(shop, List.filled(4, check), choices: [yes, no])
  (job, ids) = (posted.text_at("id"), listed_ids(shop, posted))

  // The access test posts a job of its own, so this pack may have one of that job's tasks too.
  careless = sign_up("{name}careless")
  _ = ask(careless, allowance: 1_990, stored: [photo])
  _ = answer(careless, ids[..3], yes)
  _ = shop.post("/jobs/{redo_job(shop, job).text_at("id")}/cancel", "")
  expect answer(careless, ids[3..], yes).json_at("outcomes") == `["paid"]`
}

// A customer here is a requester, and a worker who holds all of their remaining tasks.
fn set_up_customer(name: Str) -> Customer {
  (shop, spare, worker) = (requester(name, 100_000), log_in(name), sign_up("{name}worker"))
  _ = transfer("{name} refund", shop, "payout", 1)
  photo = add_file(shop, "a photo of {name}")
  unwanted = post_job(shop, 1, 3_000, [photo]).text_at("id")
  _ = shop.post("/jobs/{unwanted}/cancel", "")
  leave_suspect_tasks(shop, name, photo)
  question = Question { prompt: "Is this {name}?", files: [photo] }
  job = post_questions(shop, [question, question], 2_000, choices: none).text_at("id")
  _ = set_pay(shop, job, 3_000)

  // Any worker may take any requester's tasks, which would rightly mix two customers. So this phone
  // has the photo already, and room for these two tasks alone.
  pack = ask(worker, allowance: 1_350, stored: [photo])
  _ = answer(worker, task_ids(pack)[..1], "It is {name}.")
  _ = worker.get("/packs/{pack.text_at("id")}")
  Customer {
    people: [shop, worker],
    staff: [scenes.operator()],
    staff_only: ["/transfers", "/accounts"],
    leavers: [(spare, spare.new_request("POST", "/logout", ""))],
  }
}

// The access test replays one customer's report as the other's shop, which would rightly take the
// first one's tasks and change their counts. So this shop has a pack to finish, as its worker does.
fn set_up_busy_customer(name: Str) -> Customer {
  customer = set_up_customer(name)
  partner = requester("{name}partner", 3_000)
  clip = add_file(partner, "a clip for {name}")
  _ = post_job(partner, 1, 3_000, [clip])
  expect task_ids(ask(customer.people[0], allowance: 1_200, stored: [clip])).size == 1
  customer
}

test "each route keeps customers apart" with scenarios {
  set_time_limit(5m)

  // A phone that has a requester's file is meant to be given that requester's tasks.
  access_test.run(with_server, set_up_busy_customer, [:shared("POST /packs")])
}

test "no sequence of requests breaks a rule" (seed: request_search.Seed) with scenarios {
  set_time_limit(5m)
  request_search.run(with_server, seed, set_up_customer)
}

type Worker = amina | bello

table Price | kobo: Int {
  cut       | 2_100
  as_posted | 3_000
  rise      | 4_000
  steep     | 60_000  // The shop can't afford this for two jobs.
}

type Action =
  | post
  | ask(Worker)
  | answer_some(Worker)
  | answer_all(Worker)
  | cancel_latest
  | price_first(Price)
  | price_latest(Price)
  | wait_40_minutes
  | wait_13_hours
  | power_cut
  | day_long_outage

type Actions = List<Action> where it.size <= 16

type Quota = Int where 6 <= it <= 54  // The largest has room for every post.

type Fate = waiting | held(by: Worker, minutes: Int) | done(by: Worker) | refunded

data ModelTask {
  id: Text,
  job: Text,
  fate: Fate = :waiting,
  is_canceled: Bool = false,
  pay: Int = 3_000,
  job_pay: Int = 3_000,
}

fn shop_balance(model: [ModelTask]) -> Int {
  200_000 - model.sum(task => match task.fate {
    :waiting => task.job_pay
    :held(_, _) if not task.is_canceled => max(task.pay, task.job_pay)
    :held(_, _) | :done(_) => task.pay
    :refunded => 0
  })
}

fn ModelTask.is_held_by(self, worker: Worker) -> Bool { @fate is :held(by, _) and by == worker }

fn post_three(shop: TestClient) -> List<ModelTask> {
  posted = post_job(shop, 3, 3_000)
  expect posted.int_at("tasks") == 3
  listed_ids(shop, posted).map(id => ModelTask { id, job: posted.text_at("id") })
}

fn check_post(edit model: List<ModelTask>, shop: TestClient, quota: Quota) {
  if model.count(task => task.fate is not :done(_)) + 3 > quota {
    expect post_job(shop, 3, 3_000).text_at("error") == "task_quota"
  } else if shop_balance(model) < 9_000 {
    expect post_job(shop, 3, 3_000).text_at("error") == "low_balance"
  } else {
    model += post_three(shop)
  }
}

// Sets the pay of the job that this task is in.
fn check_price(edit model: List<ModelTask>, shop: TestClient, at: Int, price: Price) {
  job = model[at].job
  reply = set_pay(shop, job, price.kobo)
  changed = model.map(task => if task.job == job {
    ModelTask { ..task, job_pay: price.kobo }
  } else {
    task
  })

  if model[at].is_canceled {
    expect reply.text_at("error") == "job_canceled"
  } else if shop_balance(changed) < 0 {
    expect reply.text_at("error") == "low_balance"
  } else {
    expect reply.status() == 200
    model = changed
  }
}

// Returns whether the worker got a pack.
fn check_ask(edit model: List<ModelTask>, worker: Worker, client: TestClient) -> Bool {
  reply = ask(client)
  waiting =
    model.filter(task => task.fate is :waiting).sorted_by(task => -task.pay).map(task => task.id)
  is_busy = model.any(task => task.is_held_by(worker))
  if is_busy or waiting.is_empty() {
    expect reply.text_at("error") == if is_busy { "pack_open" } else { "no_pack" }
    return false
  }

  ids = task_ids(reply)
  expect ids == waiting.first_items(max(ids.size, 5))
  for edit task in model {
    if ids.has(task.id) { task.fate = :held(worker, 0) }
  }

  true
}

// Answers every task, or every second one, whoever holds it.
fn check_answers(edit model: List<ModelTask>, worker: Worker, client: TestClient, step: Size) {
  sent = List.filled_by(model.size.ceil_div(step), i => i * step)
  receipt = answer(client, sent.map(at => model[at].id))
  for i, at in sent {
    is_owed = model[at].is_held_by(worker)
    outcome = if is_owed {
      "paid"
    } else if model[at].fate == :done(worker) {
      "already_paid"
    } else {
      "not_held"
    }

    expect receipt.text_at("outcomes.{i}") == outcome
    if is_owed { model[at].fate = :done(worker) }
  }
}

// `uptime` is the minutes that the service has been up for, at the end of these.
fn ModelTask.age(edit self, more_minutes: Int, uptime: Int) {
  :held(by, minutes) = @fate else return
  is_kept = minutes + more_minutes < 24 * 60 + 5 or uptime < 60
  @fate = if is_kept { :held(by, minutes + more_minutes) } else { :waiting }
}

test "the server agrees with a plain list of tasks" (actions: Actions, quota: Quota)
    with scenarios {
  set_time_limit(5m)
  with_server(() => {
    start(["TASK_QUOTA={quota}"])
    (shop, workers) = (requester("shop", 200_000), [sign_up("amina"), sign_up("bello")])
    var model = post_three(shop) + post_three(shop), packs_taken = [0, 0], uptime = 0
    for action in actions {
      match action {
        :post => check_post(edit model, shop, quota)
        :ask(who) => if check_ask(edit model, who, workers[Int(who)]) { packs_taken[Int(who)] += 1 }
        :answer_some(who) => check_answers(edit model, who, workers[Int(who)], 2)
        :answer_all(who) => check_answers(edit model, who, workers[Int(who)], 1)
        :cancel_latest => {
          job = model[model.size - 1].job
          expect shop.post("/jobs/{job}/cancel", "").status() == 200
          for edit task in model {
            if task.job == job { task.is_canceled = true }
          }
        }
        :price_first(price) => check_price(edit model, shop, 0, price)
        :price_latest(price) => check_price(edit model, shop, model.size - 1, price)
        :wait_40_minutes | :wait_13_hours => {
          minutes = if action is :wait_13_hours { 13 * 60 } else { 40 }
          move_clock(1m * minutes)
          wait(5s)
          uptime += minutes
          for edit task in model { task.age(minutes, uptime) }
        }
        :power_cut | :day_long_outage => {
          minutes = if action is :day_long_outage { 25 * 60 } else { 0 }
          power_loss()
          move_clock(1m * minutes)
          start([])
          wait(5s)
          uptime = 0
          for edit task in model { task.age(minutes, uptime) }
        }
      }

      for edit task in model {
        if task.is_canceled and task.fate is :waiting { task.fate = :refunded }
        if task.fate is :waiting { task.pay = task.job_pay }
      }

      expect balance(shop) == shop_balance(model)
      for who in Worker.all {
        totals = workers[Int(who)].get("/earnings")
        expect totals.int_at("earned_kobo")
          == model.filter(task => task.fate == :done(who)).sum(task => task.pay)
        expect totals.int_at("data_cost_kobo") == packs_taken[Int(who)]  // Each costs a kobo.
      }

      for job in model.chunks(3) {
        progress = shop.get("/jobs/{job[0].job}")
        expect progress.int_at("pay_kobo") == job[0].job_pay
        expect listed_pay(shop, job[0].job) == job.map(task => task.pay)
        expect progress.int_at("waiting") == job.count(task => task.fate is :waiting)
        expect progress.int_at("held") == job.count(task => task.fate is :held(_, _))
        expect progress.int_at("answered") == job.count(task => task.fate is :done(_))
        expect progress.int_at("canceled") == job.count(task => task.fate is :refunded)
      }
    }
  })
}

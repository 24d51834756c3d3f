import json
import tasks
import server/scenarios { TestClient, anonymous, power_loss, start }
import server/two_worlds
import ./scenes {
  add_file, answer, ask, balance, careless_work, checks, drop_checks_of, redo_job, listed_ids,
  post_job, post_questions, questions, requester, sign_up, task_ids, with_server,
}

fn count_suspects(shop: TestClient, job: Str) -> Int { shop.get("/jobs/{job}").int_at("suspect") }

test "three wrong checks make all of a worker's answers suspect" with scenarios {
  with_server(() => {
    (shop, amina) = (requester("shop", 100_000), sign_up("amina"))
    job = post_questions(shop, checks(3, "no") + questions(17)).text_at("id")
    ids = task_ids(ask(amina))
    expect answer(amina, ids[..2]).json_at("outcomes") == `["paid","paid"]`
    expect count_suspects(shop, job) == 0
    expect answer(amina, ids[2..3]).json_at("outcomes") == `["paid"]`
    expect shop.get("/jobs/{job}").contains(`"checks_right":0,"checks_wrong":3,"suspect":3`)

    _ = answer(amina, ids[3..])
    expect balance(amina) == 12_500 and count_suspects(shop, job) == 5

    bello = sign_up("bello")
    _ = answer(bello, task_ids(ask(bello))[..2])
    listed = shop.get("/jobs/{job}/tasks")
    for i in 0..20 { expect listed.json_at("items.{i}.suspect") == "{i < 5}" }
    expect shop.get("/jobs").int_at("items.0.suspect") == 5
    expect not listed.contains(amina.get("/account").text_at("member"))
  })
}

test "right answers in the pack that a worker holds can lift her bar" with scenarios {
  with_server(() => {
    (shop, amina) = (requester("shop", 100_000), sign_up("amina"))
    job = post_questions(shop, checks(30, "yes")).text_at("id")
    first = task_ids(ask(amina))
    _ = answer(amina, first[..2], "no")
    _ = answer(amina, first[2..])

    second = task_ids(ask(amina))
    expect second.size == 10
    _ = answer(amina, second[..1], "no")
    expect count_suspects(shop, job) == 6
    _ = answer(amina, second[1..6])
    expect count_suspects(shop, job) == 11
    _ = answer(amina, second[6..7])  // Now exactly a quarter are wrong.
    expect count_suspects(shop, job) == 0
    _ = answer(amina, second[7..])
    expect task_ids(ask(amina)).size == 15
  })
}

test "a bar counts all of one requester's jobs, even canceled ones, and no other's" with scenarios {
  is_one_requester = each(true, false)
  with_server(() => {
    (shop, amina) = (requester("shop", 100_000), sign_up("amina"))
    other = if is_one_requester { shop } else { requester("rival", 100_000) }
    plain = post_job(shop, 2, 2_500).text_at("id")
    canceled = post_questions(shop, checks(2, "no")).text_at("id")
    last = post_questions(other, checks(1, "no")).text_at("id")
    ids = task_ids(ask(amina))
    _ = shop.post("/jobs/{canceled}/cancel", "")
    expect answer(amina, ids).int_at("balance_kobo") == 12_500

    counts = [
      count_suspects(shop, plain),
      count_suspects(shop, canceled),
      count_suspects(other, last),
    ]
    expect counts == if is_one_requester { [2, 2, 1] } else { [0, 0, 0] }

    _ = post_questions(shop, questions(1))
    next = ask(amina)
    if is_one_requester {
      expect next.text_at("error") == "no_pack"
    } else {
      expect task_ids(next).size == 1
    }
  })
}

test "a barred worker gets only other requesters' tasks, even after a restart" with scenarios {
  with_server(() => {
    (shop, amina) = (requester("shop", 100_000), sign_up("amina"))
    no_work = ask(amina)
    ids = listed_ids(shop, post_questions(shop, checks(3, "no") + questions(17)))
    expect task_ids(ask(amina)) == ids[..5]
    _ = answer(amina, ids[..5])
    expect ask(amina).body == no_work.body and no_work.text_at("error") == "no_pack"

    start([])
    expect ask(amina).body == no_work.body
    expect task_ids(ask(sign_up("bello"))) == ids[5..10]

    rival = requester("rival", 100_000)
    theirs = listed_ids(rival, post_questions(rival, questions(1)))
    expect task_ids(ask(amina)) == theirs
  })
}

test "a barred worker keeps her pack, with its files, deadline and pay" with scenarios {
  with_server(() => {
    (shop, amina) = (requester("shop", 100_000), sign_up("amina"))
    photo = add_file(shop, "a photo")
    job = post_questions(shop, checks(3, "no")).text_at("id")
    _ = post_job(shop, 2, 2_500, [photo])
    pack = ask(amina)
    _ = answer(amina, listed_ids(shop, shop.get("/jobs/{job}")))
    expect count_suspects(shop, job) == 3

    rest = amina.get("/packs/{pack.text_at("id")}")
    expect task_ids(rest).size == 2 and rest.text_at("deadline") == pack.text_at("deadline")
    expect amina.get("/files/{photo}").body == "a photo"
    expect answer(amina, task_ids(rest)).int_at("balance_kobo") == 12_500
  })
}

test "dropping a job's checks lifts the bar that they made" with scenarios {
  with_server(() => {
    (shop, amina, job) = careless_work()
    expect drop_checks_of(amina, job).status() == 404
    expect shop.get("/jobs/{job}").contains(`"suspect":5,"checks_dropped":false`)

    dropped = drop_checks_of(shop, job)
    expect dropped.status() == 200
    expect dropped.contains(`"checks_right":0,"checks_wrong":3,"suspect":0,"checks_dropped":true`)
    expect drop_checks_of(shop, job).body == dropped.body
    expect shop.get("/jobs/{job}/tasks").text_at("items.0.expected") == "no"

    start([])
    expect redo_job(shop, job).text_at("error") == "nothing_to_redo"
    expect task_ids(ask(amina)) == listed_ids(shop, dropped)[5..15]
  })
}

test "a dropped check that's answered later is paid, and counts toward no bar" with scenarios {
  with_server(() => {
    (shop, amina) = (requester("shop", 100_000), sign_up("amina"))
    job = post_questions(shop, checks(10, "no")).text_at("id")
    held = task_ids(ask(amina))
    _ = drop_checks_of(shop, job)
    _ = answer(amina, held)
    expect answer(amina, task_ids(ask(amina))).int_at("balance_kobo") == 25_000
    expect shop.get("/jobs/{job}").contains(`"checks_wrong":10,"suspect":0`)
  })
}

test "dropping right answers can start a bar, and their copies aren't checks" with scenarios {
  with_server(() => {
    (shop, amina) = (requester("shop", 100_000), sign_up("amina"))
    easy = post_questions(shop, checks(9, "yes")).text_at("id")
    hard = post_questions(shop, checks(3, "no")).text_at("id")
    for _ in 0..2 { _ = answer(amina, task_ids(ask(amina))) }
    expect balance(amina) == 30_000 and count_suspects(shop, hard) == 0
    expect drop_checks_of(shop, easy).contains(`"checks_right":9,"checks_wrong":0,"suspect":9`)

    again = redo_job(shop, easy)
    expect again.int_at("tasks") == 9 and again.json_at("checks_dropped") == "false"
    expect not shop.get("/jobs/{again.text_at("id")}/tasks").contains("expected")
    expect ask(amina).text_at("error") == "no_pack"
  })
}

test "a worker can't tell which tasks are checks, or what they expect" with scenarios {
  set_time_limit(120s)
  others = each(questions(20), questions(1) + checks(19, "yes"))
  two_worlds.run(
    with_server,
    worlds => {
      (shop, amina) = (requester("shop", 100_000), sign_up("amina"))
      job = worlds.secretly_either(
        owner: shop,
        outsiders: [amina, anonymous()],
        () => post_questions(shop, checks(3, "no") + questions(17)),
        () => post_questions(shop, others),
      )

      pack = ask(amina)
      ids = task_ids(pack)
      for sent in [List<Text>(), ids[..3], ids[3..]] {
        _ = answer(amina, sent, "maybe")
        _ = answer(amina, sent)
        for path in ["/packs", "/packs/{pack.text_at("id")}", "/earnings", "/account"] {
          _ = amina.get(path)
        }
      }

      _ = redo_job(amina, job.text_at("id"))
      _ = drop_checks_of(amina, job.text_at("id"))
    },
    except: ["POST /packs"],
  )  // A bar rightly keeps work out of her next pack.
}

test "a request that races with the answers that start a bar gets no pack" with scenarios {
  with_server(() => {
    (shop, amina) = (requester("shop", 100_000), sign_up("amina"))
    _ = post_questions(shop, checks(20, "no"))
    ids = task_ids(ask(amina))
    (pack, _) = simulate(only: [], () => tasks.all(() => ask(amina), () => answer(amina, ids)))
    expect pack.status() == 409 and balance(amina) == 12_500
  })
}

test "a request that races with the answers that lift a bar isn't told there's no work"
    with scenarios {
  with_server(() => {
    (shop, amina) = (requester("shop", 100_000), sign_up("amina"))
    _ = post_questions(shop, checks(30, "yes"))
    _ = answer(amina, task_ids(ask(amina)))
    ids = task_ids(ask(amina))
    _ = answer(amina, ids[..3], "no")
    (pack, _) = simulate(only: [], () => tasks.all(() => ask(amina), () => answer(amina, ids[3..])))
    expect not pack.contains("no_pack")
  })
}

// A plain model of bars, as README.md describes them. Members and jobs go by their positions.
type Side = Int where 0 <= it < 2
type Word = yes | no

type Action =
  | post(shop: Side, keys: [Word?; 4])
  | work(worker: Side, word: Word, count: u8)
  | finish(worker: Side, word: Word)
  | redo(job: u8)
  | drop_checks(job: u8)
  | power_cut

type Actions = List<Action> where it.size <= 14

data ModelTask {
  id: Text,
  key: Word?,
  worker: Side? = none,
  word: Word? = none,
  redone_as: Text? = none,
}

data ModelJob { id: Text, shop: Side, tasks: List<ModelTask>, is_dropped: Bool = false }
type Model { shops: List<TestClient>, workers: List<TestClient>, jobs: List<ModelJob> = [] }

fn ModelTask.is_answered_check(self) -> Bool { @key is not none and @word is not none }

fn Model.bars(self, shop: Side, worker: Side) -> Bool {
  counted = @jobs
    .filter(job => job.shop == shop and not job.is_dropped)
    .flat_map(job => job.tasks)
    .filter(task => task.is_answered_check() and task.worker == worker)
  wrong = counted.count(task => task.word != task.key)
  wrong > 2 and F64(wrong) / F64(counted.size) > 0.25
}

fn Model.suspects(self, shop: Side, task: ModelTask) -> Bool {
  task.word is not none and task.worker is some(worker) and @bars(shop, worker)
}

fn Model.add_job(edit self, shop: Side, reply: scenarios.Reply, keys: [Word?]) -> List<Text> {
  ids = listed_ids(@shops[shop], reply)
  expect ids.size == keys.size
  listed = List.filled_by(ids.size, i => ModelTask { id: ids[i], key: keys[i] })
  @jobs.push(ModelJob { id: reply.text_at("id"), shop, tasks: listed })
  ids
}

fn Model.post(edit self, shop: Side, keys: [Word?]) {
  asked = keys.map(key => scenes.Question { expected: key.map(word => "{word.name}") })
  _ = @add_job(shop, post_questions(@shops[shop], asked), keys)
}

fn Model.held_by(self, worker: Side) -> List<Text> {
  @jobs
    .flat_map(job => job.tasks)
    .filter(task => task.worker == worker and task.word is none)
    .map(task => task.id)
}

fn Model.take_pack(edit self, worker: Side) {
  open = @jobs
    .filter(job => not @bars(job.shop, worker))
    .flat_map(job => job.tasks.filter(task => task.worker is none).map(task => task.id))
  reply = ask(@workers[worker])
  if open.is_empty() {
    expect reply.text_at("error") == "no_pack"
    return
  }

  ids = task_ids(reply)
  expect ids == open.first_items(max(ids.size, 5))
  for edit job in @jobs {
    for edit task in job.tasks {
      if ids.has(task.id) { task.worker = worker }
    }
  }
}

// Takes a pack if the worker has none, and answers some of it.
fn Model.work(edit self, worker: Side, word: Word, count: Size) {
  if @held_by(worker).is_empty() { @take_pack(worker) }
  ids = copy @held_by(worker).first_items(count)
  earlier = balance(@workers[worker])
  expect answer(@workers[worker], ids, word.name).int_at("balance_kobo")
    == earlier + 2_500 * ids.size
  for edit job in @jobs {
    for edit task in job.tasks {
      if ids.has(task.id) { task.word = word }
    }
  }
}

fn Model.redo(edit self, at: Size) {
  job = copy @jobs[at]
  due = job.tasks.filter(task => @suspects(job.shop, task) and task.redone_as is none)
  reply = redo_job(@shops[job.shop], job.id)
  if due.is_empty() {
    expect reply.text_at("error") == "nothing_to_redo"
    return
  }

  ids = @add_job(job.shop, reply, due.map(task => if job.is_dropped { none } else { task.key }))
  for edit task in @jobs[at].tasks {
    if due.find(task) is some(i) { task.redone_as = ids[i] }
  }
}

data ShownTask { expected: Word?, suspect: Bool, redone_as: Text? }
data ShownTasks is json.Json { items: List<ShownTask> }

fn Model.compare(self, job: ModelJob) {
  wanted = job.tasks.map(task => ShownTask {
    expected: task.key,
    suspect: @suspects(job.shop, task),
    redone_as: task.redone_as,
  })

  expect json.decode<ShownTasks>(@shops[job.shop].get("/jobs/{job.id}/tasks").body).items == wanted

  shown = @shops[job.shop].get("/jobs/{job.id}")
  answered = job.tasks.filter(task => task.is_answered_check())
  expect shown.int_at("checks_right") == answered.count(task => task.word == task.key)
  expect shown.int_at("checks_wrong") == answered.count(task => task.word != task.key)
  expect shown.int_at("suspect") == wanted.count(task => task.suspect)
  expect shown.json_at("checks_dropped") == "{job.is_dropped}"
}

test "bars, redos and dropped checks agree with a plain list of jobs" (actions: Actions)
    with scenarios {
  set_time_limit(5m)
  with_server(() => {
    var model = Model {
      shops: [requester("shop", 1_000_000), requester("rival", 1_000_000)],
      workers: [sign_up("amina"), sign_up("bello")],
    }

    // Amina starts one answer away from a bar.
    for shop in [0, 0, 1, 0] { model.post(shop, [:no, :no, :no, :no, none, :yes]) }
    model.work(0, :yes, 2)
    for action in actions {
      match action {
        :post(shop, keys) => model.post(shop, keys)
        :work(worker, word, count) => model.work(worker, word, count % 5)
        :finish(worker, word) => model.work(worker, word, 200)
        :redo(job) => model.redo(Int(job) % model.jobs.size)
        :drop_checks(number) => {
          at = Int(number) % model.jobs.size
          expect drop_checks_of(model.shops[model.jobs[at].shop], model.jobs[at].id).status() == 200
          model.jobs[at].is_dropped = true
        }
        :power_cut => {
          power_loss()
          start([])
        }
      }

      for job in model.jobs { model.compare(job) }
    }
  })
}

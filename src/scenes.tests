// Steps for the tests that run the whole server, on a simulated network, disk and clock.
import json
import server/scenarios { Reply, TestClient, anonymous, as_user }
import ./main

pub fn with_server(scene: fn()) {
  settings = ["OPERATOR_NAME=operator", "OPERATOR_PASSWORD=operator password"]
  scenarios.run(main.main, settings: settings, scene)
}

fn password_of(name: Str) -> Text { "{name} password" }

// Sends a name and a password to /join or /login.
pub fn try_enter(path: Str, name: Str, password: Str) -> Reply {
  anonymous().post(path, "name={name.percent_encode()}&password={password.percent_encode()}", :form)
}

pub fn sign_up(name: Str) -> TestClient {
  as_user(name).with_login(try_enter("/join", name, password_of(name)))
}

pub fn log_in(name: Str, password: Text? = none) -> TestClient {
  as_user(name).with_login(try_enter("/login", name, password else password_of(name)))
}

pub fn operator() -> TestClient { log_in("operator") }

pub fn balance(member: TestClient) -> Int { member.get("/account").int_at("balance_kobo") }

// The operator sends it, unless `by` is given.
pub fn transfer(
  reference: Str,
  member: TestClient,
  direction: Str,
  kobo: Int,
  by: TestClient? = none,
) -> Reply {
  id = member.get("/account").text_at("member")
  body = json.object()
    .put("reference", reference)
    .put("member", id)
    .put("direction", direction)
    .put("kobo", kobo)
    .finish()
  (by else operator()).post("/transfers", body)
}

// Its reference is made from the member's name and balance. Returns the status.
pub fn deposit(member: TestClient, kobo: Int, by: TestClient? = none) -> Int {
  transfer("{member.name} {balance(member)}", member, "deposit", kobo, by).status()
}

pub fn requester(name: Str, kobo: Int) -> TestClient {
  member = sign_up(name)
  expect deposit(member, kobo) == 201
  member
}

// Returns the file's hash.
pub fn add_file(owner: TestClient, contents: Str) -> Text {
  owner.post("/files", contents, :text).text_at("sha256")
}

// A file of this size, whose contents begin with its name.
pub fn add_sized_file(owner: TestClient, name: Str, bytes: Size) -> Text {
  add_file(owner, name.pad_end(bytes))
}

pub data Question is json.Json {
  prompt: Text = "Sealed? yes or no",
  files: List<Text> = [],
  expected: Text? = none,
}

data NewJob is json.Json { title: Text, pay_kobo: Int, choices: List<Text>?, tasks: List<Question> }

// The title has its owner's name unless it's given, so that the access test can tell whose it is.
pub fn post_questions(
  owner: TestClient,
  questions: [Question],
  pay: Int = 2_500,
  choices: List<Text>? = ["yes", "no"],
  title: Text? = none,
) -> Reply {
  job = NewJob {
    title: title else "{owner.name}'s photos",
    pay_kobo: pay,
    choices,
    tasks: questions,
  }

  owner.post("/jobs", json.encode(job))
}

// Posts a job without choices, whose tasks all need the same files.
pub fn post_job(owner: TestClient, count: Size, pay: Int, files: [Text] = []) -> Reply {
  post_questions(owner, List.filled(count, Question { files }), pay, choices: none)
}

pub fn questions(count: Size) -> List<Question> { List.filled(count, Question {}) }

pub fn checks(count: Size, expected: Str) -> List<Question> {
  List.filled(count, Question { expected })
}

pub fn ids_on(page: Reply) -> List<Text> {
  List.filled_by(page.int_at("items.size"), i => page.text_at("items.{i}.id"))
}

// The ids of the tasks of the job in this reply, in the order that they were posted.
pub fn listed_ids(owner: TestClient, job: Reply) -> List<Text> {
  ids_on(owner.get("/jobs/{job.text_at("id")}/tasks?limit=200"))
}

// The shop posts 20 tasks, of which the first three expect "no". Amina answers five with "yes", and
// so is barred. Returns the shop, Amina and the job's id.
pub fn careless_work() -> (TestClient, TestClient, Text) {
  (shop, amina) = (requester("shop", 100_000), sign_up("amina"))
  job = post_questions(shop, checks(3, "no") + questions(17)).text_at("id")
  expect answer(amina, task_ids(ask(amina))).int_at("balance_kobo") == 12_500
  (shop, amina, job)
}

pub fn redo_job(owner: TestClient, job: Str) -> Reply { owner.post("/jobs/{job}/redo", "") }

pub fn set_pay(owner: TestClient, job: Str, pay: Int) -> Reply {
  owner.post("/jobs/{job}/pay", json.object().put("pay_kobo", pay).finish())
}

// The pay of each of a job's tasks, in the order that they were posted.
pub fn listed_pay(owner: TestClient, job: Str) -> List<Int> {
  listed = owner.get("/jobs/{job}/tasks?limit=200")
  List.filled_by(listed.int_at("items.size"), i => listed.int_at("items.{i}.pay_kobo"))
}

pub fn drop_checks_of(owner: TestClient, job: Str) -> Reply {
  owner.post("/jobs/{job}/drop-checks", "")
}

data Report is json.Json {
  free_bytes: Int,
  allowance_bytes: Int,
  stored_files: List<Text>,
  kobo_per_mb: Int?,
}

// Asks for a pack.
pub fn ask(
  worker: TestClient,
  free: Int = 1_000_000,
  allowance: Int = 1_000_000,
  stored: [Text] = [],
  kobo_per_mb: Int? = none,
) -> Reply {
  report = Report {
    free_bytes: free,
    allowance_bytes: allowance,
    stored_files: stored,
    kobo_per_mb,
  }

  worker.post("/packs", json.encode(report))
}

pub fn task_ids(pack: Reply) -> List<Text> {
  List.filled_by(pack.int_at("tasks.size"), i => pack.text_at("tasks.{i}.id"))
}

data Returned is json.Json { task: Text, answer: Text }

// Sends one fragment, with the same answer to each task.
pub fn answer(worker: TestClient, ids: [Text], text: Str = "yes") -> Reply {
  answers = ids.map(task => Returned { task, answer: text })
  worker.post("/answers", json.object().put("answers", answers).finish())
}

// Steps for the scripts that run the built server.
import exec
import json
import settings
import web

pub const pay = 10_000

const roomy = 20_000_000  // bytes, on a phone that isn't short of them

pub data NewTask { prompt: Text = "Clear?", files: List<Text> = [], expected: Text? = none }

pub data NewJob is json.Json {
  title: Text = "Photos",
  pay_kobo: Int = pay,
  choices: List<Text>? = none,
  tasks: List<NewTask>,
}

// A job whose tasks are all the same.
pub fn NewJob.new(count: Size, take task: NewTask = NewTask {}, pay_kobo: Int = pay) -> NewJob {
  NewJob { pay_kobo, tasks: List.filled(count, task) }
}

data Report is json.Json { free_bytes: Int, allowance_bytes: Int, stored_files: List<Text> }
data Returned is json.Json { task: Text, answer: Text }

data Joined is json.Json { id: Text, token: Text }
pub data Stored is json.Json { sha256: Text }
pub data Item is json.Json { id: Text }
pub data Pack is json.Json { download_bytes: Int, downloads: List<Stored>, tasks: List<Item> }
data Balance is json.Json { balance_kobo: Int }

// Lets one requester fill the memory or the queue.
pub fn large_quota() -> exec.Variable { exec.Variable { name: "TASK_QUOTA", value: "1000000000" } }

// Starts the server, and waits until it says that it's ready.
pub fn start(take more_settings: List<exec.Variable> = []) -> exec.Child {
  program = settings.program("PROGRAM") else panic("PROGRAM isn't set")
  options = exec.Start {
    output: :pipe,
    error: :inherit,
    overrides: exec.any_environment(),
    env: more_settings + [
      exec.Variable { name: "OPERATOR_NAME", value: "operator" },
      exec.Variable { name: "OPERATOR_PASSWORD", value: "a long password" },
    ],
  }

  :started(server) = exec.start(program, options) else panic("the server didn't start")
  if Exec.stream(server, :output)?.next() is none { panic("the server didn't start") }
  server
}

// Joins or logs in, and returns the member's id and a client that acts as them.
pub fn enter(path: Url, name: Str) -> (Text, web.Client) {
  url = settings.url("URL") else panic("URL isn't set")
  var api = web.Client { site: web.site(url), timeout: 60s }
  joined = api.post_json<Joined>(
    path,
    json.object().put("name", name).put("password", "a long password").finish(),
  )
  api.auth = web.bearer_from_secret(copy joined.token, url)
  (joined.id, api)
}

pub fn funded_shop(name: Str = "shop", kobo: Int = 1_000_000_000_000) -> web.Client {
  (id, shop) = enter("/join", name)
  (_, operator) = enter("/login", "operator")
  deposit = json.object()
    .put("reference", name)
    .put("member", id)
    .put("direction", "deposit")
    .put("kobo", kobo)
    .finish()
  _ = operator.post("/transfers", :json(deposit))
  shop
}

pub fn upload(shop: web.Client, contents: Str) -> Text {
  shop.post("/files", :bytes("application/octet-stream", contents)).parse_json<Stored>().sha256
}

pub fn balance(member: web.Client) -> Int { member.get_json<Balance>("/account").balance_kobo }

// Returns the job's id.
pub fn post_job(shop: web.Client, job: NewJob) -> Text {
  shop.post_json<Item>("/jobs", json.encode(job)).id
}

// The report of a phone that has this many bytes both of free space and of allowance.
pub fn report(bytes: Int = roomy, stored_files: [Text] = []) -> Text {
  json.encode(Report { free_bytes: bytes, allowance_bytes: bytes, stored_files })
}

pub fn take_pack(worker: web.Client, bytes: Int = roomy) -> Pack {
  worker.post_json<Pack>("/packs", report(bytes))
}

// Returns the worker's balance.
pub fn answer_all(worker: web.Client, pack: Pack, text: Str) -> Int {
  answers = pack.tasks.map(task => Returned { task: task.id, answer: text })
  worker.post_json<Balance>("/answers", json.object().put("answers", answers).finish()).balance_kobo
}

// A new worker who finishes six packs, and so gets the largest ones. That takes 315 waiting tasks.
pub fn veteran(name: Str) -> web.Client {
  (_, worker) = enter("/join", name)
  for _ in 0..6 { _ = answer_all(worker, take_pack(worker), "yes") }
  worker
}

// Has a worker fail three of the shop's checks. Nothing else may be waiting.
pub fn get_barred(worker: web.Client, shop: web.Client) {
  checks = List.filled(3, NewTask { expected: "no" })
  _ = post_job(shop, NewJob { choices: ["yes", "no"], tasks: checks })
  _ = answer_all(worker, take_pack(worker), "yes")
}

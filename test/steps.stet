// Steps for the scripts that run the built server.
import exec
import json
import settings
import web

data Joined is json.Json { id: Text, token: Text }
pub data Stored is json.Json { sha256: Text }
pub data NewTask is json.Json { prompt: Text, files: List<Text> }
pub data Check is json.Json { prompt: Text, files: List<Text>, expected: Text }
pub data Item is json.Json { id: Text }
pub data Pack is json.Json { download_bytes: Int, downloads: List<Stored>, tasks: List<Item> }
pub data Returned is json.Json { task: Text, answer: Text }
pub data Balance is json.Json { balance_kobo: Int }

pub const pay = 10_000

// Lets one requester fill the memory or the queue.
pub fn large_quota() -> exec.Variable { exec.Variable { name: "TASK_QUOTA", value: "1000000000" } }

// Starts the server, and waits until it says that it's ready.
pub fn start(take more_settings: List<exec.Variable> = []) -> exec.Child {
  program = settings.program("PROGRAM") else panic("PROGRAM isn't set")
  options = exec.Start {
    output: :pipe,
    error: :inherit,
    overrides: exec.any_environment(),
    env: more_settings + [
      exec.Variable { name: "OPERATOR_NAME", value: "operator" },
      exec.Variable { name: "OPERATOR_PASSWORD", value: "a long password" },
    ],
  }

  :started(server) = exec.start(program, options) else panic("the server didn't start")
  if Exec.stream(server, :output)?.next() is none { panic("the server didn't start") }
  server
}

// Joins or logs in, and returns the member's id and a client that acts as them.
pub fn enter(path: Url, name: Str) -> (Text, web.Client) {
  url = settings.url("URL") else panic("URL isn't set")
  var api = web.Client { site: web.site(url), timeout: 60s }
  joined = api.post_json<Joined>(
    path,
    json.object().put("name", name).put("password", "a long password").finish(),
  )
  api.auth = web.bearer_from_secret(copy joined.token, url)
  (joined.id, api)
}

pub fn funded_shop(name: Str = "shop", kobo: Int = 1_000_000_000_000) -> web.Client {
  (id, shop) = enter("/join", name)
  (_, operator) = enter("/login", "operator")
  deposit = json.object()
    .put("reference", name)
    .put("member", id)
    .put("direction", "deposit")
    .put("kobo", kobo)
    .finish()
  _ = operator.post("/transfers", :json(deposit))
  shop
}

pub fn upload(shop: web.Client, contents: Str) -> Text {
  shop.post("/files", :bytes("application/octet-stream", contents)).parse_json<Stored>().sha256
}

pub fn job_of_checks(choices: [Text], checks: [Check]) -> Text {
  json.object()
    .put("title", "Checks")
    .put("pay_kobo", pay)
    .put("choices", choices)
    .put("tasks", checks)
    .finish()
}

pub fn answer_all(worker: web.Client, pack: Pack, text: Str) {
  answers = pack.tasks.map(task => Returned { task: task.id, answer: text })
  _ = worker.post("/answers", :json(json.object().put("answers", answers).finish()))
}

// Has a worker fail three of the shop's checks. Nothing else may be waiting.
pub fn get_barred(worker: web.Client, shop: web.Client) {
  checks = List.filled(3, Check { prompt: "Sealed?", files: [], expected: "no" })
  _ = shop.post("/jobs", :json(job_of_checks(["yes", "no"], checks)))
  pack = worker.post_json<Pack>("/packs", `{"free_bytes":9000,"allowance_bytes":9000}`)
  answer_all(worker, pack, "yes")
}

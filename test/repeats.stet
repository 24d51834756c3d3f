// Has one member flood the built server with repeats, each under a new idempotency key, and sees
// that others still get jobs and packs, and are paid for the work that they hold.
import exec
import json { Json }
import tasks
import web
import ./steps { Item, NewTask, Pack, answer_all, enter, funded_shop }

data Earnings is Json { earned_kobo: Int }

const report = `{"free_bytes":20000000,"allowance_bytes":20000000}`

fn post_job(shop: web.Client, count: Size) {
  job = json.object()
    .put("title", "Photos")
    .put("pay_kobo", 2_500)
    .put("tasks", List.filled(count, NewTask { prompt: "Clear?", files: [] }))
    .finish()
  _ = shop.post("/jobs", :json(job))
}

// A worker who has finished six packs, and so gets the largest ones.
fn veteran(name: Str) -> web.Client {
  (_, worker) = enter("/join", name)
  for _ in 0..6 {
    answer_all(worker, worker.post_json<Pack>("/packs", report), "yes")
  }

  worker
}

// Its title and choices make each reply about it as long as can be.
fn post_cheap_job(member: web.Client) -> Text {
  job = json.object()
    .put("title", "t".repeat(200))
    .put("pay_kobo", 1)
    .put("choices", List.filled_by(8, i => "{i}".repeat(40)))
    .put("tasks", [NewTask { prompt: "Clear?", files: [] }])
    .finish()
  member.post_json<Item>("/jobs", job).id
}

// Sends a request 70,000 times, whatever replies it gets.
fn flood(member: web.Client, job: Str, action: Str) {
  _ = tasks.map_index(8, caller => {
    for i in 0..70_000 / 8 {
      key = "{action}-{caller}-{i}"
      _ = member.send("/jobs/{job}/{action}", web.Request {
        method: "POST",
        headers: [("idempotency-key", key)],
        body: :json(`{"pay_kobo":1}`),
      })
    }
  })
}

fn main() {
  server = steps.start([exec.Variable { name: "STET_MEMORY", value: "128M" }])
  shop = funded_shop("shop", 30_000_000)
  for _ in 0..11 { post_job(shop, 1_000) }
  workers = List.filled_by(20, i => veteran("worker{i}"))
  packs = workers.map(worker => worker.post_json<Pack>("/packs", report))

  musa = funded_shop("musa", 1)
  job = post_cheap_job(musa)
  for action in ["pay", "drop-checks", "cancel"] {
    flood(musa, job, action)
    (_, newcomer) = enter("/join", "after-{action}")
    if newcomer.post_json<Pack>("/packs", report).tasks.size != 5 { panic("a pack is too small") }
    post_job(shop, 1)
  }

  for i, worker in workers {
    answer_all(worker, packs[i], "y".repeat(2_000))
    if worker.get_json<Earnings>("/earnings").earned_kobo != 1_287_500 { panic("the pay is wrong") }
  }

  _ = exec.stop(server, :kill, 0s)
}

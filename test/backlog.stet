// Has the built server refuse a pack with 100,000 tasks waiting, in under a second. Each
// job pays well enough that it has to be looked at. Two requesters at the default quota fill it.
import exec
import json
import web
import ./steps { NewTask, Pack }

fn job(count: Size, take task: NewTask) -> Text {
  json.object()
    .put("title", "Photos")
    .put("pay_kobo", 300)
    .put("tasks", List.filled(count, task))
    .finish()
}

// Posts as many tasks as the quota allows, in jobs that each have a catalog of 100,000 bytes.
fn fill_quota(name: Str) {
  shop = steps.funded_shop(name)
  for number in 0..50 {
    catalog = steps.upload(shop, "{name} {number}".pad_end(100_000))
    _ = shop.post("/jobs", :json(job(1_000, NewTask { prompt: "Sealed?", files: [catalog] })))
  }

  one_more = job(1, NewTask { prompt: "Sealed?", files: [] })
  if shop.send("/jobs", web.Request { method: "POST", body: :json(one_more) }).status()
      != some(409) {
    panic("a job went past the quota")
  }
}

fn report(bytes: Int) -> Text {
  json.object().put("free_bytes", bytes).put("allowance_bytes", bytes).finish()
}

// Returns how long it took.
fn be_refused(worker: web.Client) -> Duration {
  asked = Clock.monotonic()
  call = web.Request { method: "POST", body: :json(report(102_600)) }  // room for four tasks
  if worker.send("/packs", call).status() != some(409) { panic("four tasks made a pack") }
  Clock.monotonic() - asked
}

fn main() {
  server = steps.start()
  for name in ["shop", "rival"] { fill_quota(name) }
  (_, amina) = steps.enter("/join", "amina")

  // Other scripts run at the same time, so this goes by the quickest of several.
  quickest = List.filled_by(10, _ => be_refused(amina)).min() else panic("there are ten")
  Log.line("a refusal took {quickest}")
  if quickest >= 1s { panic("a refusal took a second or more") }

  if amina.post_json<Pack>("/packs", report(1_000_000)).tasks.size != 7 {
    panic("the pack is the wrong size")
  }

  _ = exec.stop(server, :kill, 0s)
}

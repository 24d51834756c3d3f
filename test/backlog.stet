// Has the built server refuse a pack with 100,000 tasks waiting, in under a second. Each
// job pays well enough that it has to be looked at. Two requesters at the default quota fill it.
// It does the same for workers whom one or both of them bar.
import exec
import json
import web
import ./steps { NewJob, NewTask, report }

// Posts as many tasks as the quota allows, in jobs that each have a catalog of 100,000 bytes.
fn fill_quota(shop: web.Client, name: Str) {
  for number in 0..50 {
    catalog = steps.upload(shop, "{name} {number}".pad_end(100_000))
    _ = steps.post_job(shop, NewJob(1_000, NewTask { files: [catalog] }, pay_kobo: 300))
  }

  one_more = json.encode(NewJob(1, pay_kobo: 300))
  if shop.send("/jobs", web.Request { method: "POST", body: :json(one_more) }).status()
      != some(409) {
    panic("a job went past the quota")
  }
}

// Returns how long it took.
fn be_refused(worker: web.Client) -> Duration {
  asked = Clock.monotonic()
  call = web.Request { method: "POST", body: :json(report(102_600)) }  // room for three tasks
  if worker.send("/packs", call).status() != some(409) { panic("three tasks made a pack") }
  Clock.monotonic() - asked
}

// Other scripts run at the same time, so this goes by the quickest of several.
fn time_refusals(worker: web.Client, bars: Int) {
  quickest = List.filled_by(10, _ => be_refused(worker)).min() else panic("there are ten")
  Log.line("with {bars.with_noun("bar", "bars")}, a refusal took {quickest}")
  if quickest >= 1s { panic("a refusal took a second or more") }
}

fn main() {
  server = steps.start()
  (shop, rival) = (steps.funded_shop("shop"), steps.funded_shop("rival"))
  (_, amina) = steps.enter("/join", "amina")
  (_, bello) = steps.enter("/join", "bello")
  (_, chidi) = steps.enter("/join", "chidi")
  steps.get_barred(bello, shop)
  steps.get_barred(chidi, shop)
  steps.get_barred(chidi, rival)
  fill_quota(shop, "shop")
  fill_quota(rival, "rival")

  time_refusals(amina, bars: 0)
  time_refusals(bello, bars: 1)
  time_refusals(chidi, bars: 2)
  if steps.take_pack(amina, 1_000_000).tasks.size != 7 { panic("the pack is the wrong size") }

  _ = exec.stop(server, :kill, 0s)
}

// Has the built server post the largest job with checks, change its pay, drop those checks, and
// redo all of it.
import exec
import json { Json }
import web
import ./steps { NewJob, NewTask }

data Progress is Json { tasks: Int, checks_right: Int, suspect: Int }

// JSON makes these six times as long.
fn long_text(bytes: Size, last: Int) -> Text { "\u{1}".repeat(bytes - 1) + "{last}" }

fn post(shop: web.Client, path: Url, body: Str = `{}`) -> Progress {
  asked = Clock.monotonic()
  job = shop.post(path, :json(body)).parse_json<Progress>()
  Log.line("a change to {job.tasks} tasks took {Clock.monotonic() - asked}")
  job
}

fn main() {
  server = steps.start()
  shop = steps.funded_shop()
  (_, amina) = steps.enter("/join", "amina")
  choices = List.filled_by(8, i => long_text(40, i))
  files = List.filled_by(16, i => steps.upload(shop, "file {i}"))
  largest = NewTask { prompt: long_text(1_000, 0), files, expected: choices[7] }
  job = steps.post_job(shop, NewJob { choices, tasks: List.filled(1_000, largest) })
  before = steps.balance(shop)
  _ = post(shop, "/jobs/{job}/pay", `{"pay_kobo":100000000}`)
  taken = before - steps.balance(shop)
  if taken != 1_000 * (100_000_000 - steps.pay) { panic("the rise wasn't set aside") }
  for _ in 0..10 {
    _ = steps.answer_all(amina, steps.take_pack(amina), choices[7])
  }

  if post(shop, "/jobs/{job}/drop-checks").checks_right != 1_000 { panic("a check wasn't counted") }
  steps.get_barred(amina, shop)
  if shop.get_json<Progress>("/jobs/{job}").suspect != 1_000 { panic("a task isn't suspect") }
  if post(shop, "/jobs/{job}/redo").tasks != 1_000 { panic("a task wasn't redone") }

  _ = exec.stop(server, :kill, 0s)
}

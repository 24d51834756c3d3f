// Has the built server post the largest job with checks, change its pay, drop those checks, and
// redo all of it.
import exec
import json { Json }
import web
import ./steps { Check, Item, Pack }

data Progress is Json { tasks: Int, checks_right: Int, suspect: Int }

const report = `{"free_bytes":5000000,"allowance_bytes":5000000}`

// JSON makes these six times as long.
fn long_text(bytes: Size, last: Int) -> Text { "\u{1}".repeat(bytes - 1) + "{last}" }

fn post(shop: web.Client, path: Url, body: Str = `{}`) -> Progress {
  asked = Clock.monotonic()
  job = shop.post(path, :json(body)).parse_json<Progress>()
  Log.line("a change to {job.tasks} tasks took {Clock.monotonic() - asked}")
  job
}

fn main() {
  server = steps.start()
  shop = steps.funded_shop()
  (_, amina) = steps.enter("/join", "amina")
  choices = List.filled_by(8, i => long_text(40, i))
  files = List.filled_by(16, i => steps.upload(shop, "file {i}"))
  largest = Check { prompt: long_text(1_000, 0), files, expected: choices[7] }
  job = shop.post_json<Item>("/jobs", steps.job_of_checks(choices, List.filled(1_000, largest))).id
  before = shop.get_json<steps.Balance>("/account").balance_kobo
  _ = post(shop, "/jobs/{job}/pay", `{"pay_kobo":100000000}`)
  taken = before - shop.get_json<steps.Balance>("/account").balance_kobo
  if taken != 1_000 * (100_000_000 - steps.pay) { panic("the rise wasn't set aside") }
  for _ in 0..10 {
    steps.answer_all(amina, amina.post_json<Pack>("/packs", report), choices[7])
  }

  if post(shop, "/jobs/{job}/drop-checks").checks_right != 1_000 { panic("a check wasn't counted") }
  steps.get_barred(amina, shop)
  if shop.get_json<Progress>("/jobs/{job}").suspect != 1_000 { panic("a task isn't suspect") }
  if post(shop, "/jobs/{job}/redo").tasks != 1_000 { panic("a task wasn't redone") }

  _ = exec.stop(server, :kill, 0s)
}

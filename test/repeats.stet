// Has one member flood the built server with repeats, each under a new idempotency key, and sees
// that others still get jobs and packs, and are paid for the work that they hold.
import exec
import json { Json }
import tasks
import web
import ./steps { NewJob, NewTask, answer_all, enter, funded_shop, post_job, take_pack }

data Earnings is Json { earned_kobo: Int }

// Its title and choices make each reply about it as long as can be.
fn cheap_job() -> NewJob {
  choices = List.filled_by(8, i => "{i}".repeat(40))
  NewJob { title: "t".repeat(200), pay_kobo: 1, choices, tasks: [NewTask {}] }
}

// Sends a request 70,000 times, whatever replies it gets.
fn flood(member: web.Client, job: Str, action: Str) {
  _ = tasks.map_index(8, caller => {
    for i in 0..70_000 / 8 {
      key = "{action}-{caller}-{i}"
      _ = member.send("/jobs/{job}/{action}", web.Request {
        method: "POST",
        headers: [("idempotency-key", key)],
        body: :json(`{"pay_kobo":1}`),
      })
    }
  })
}

fn main() {
  server = steps.start([exec.Variable { name: "STET_MEMORY", value: "128M" }])
  shop = funded_shop("shop", 30_000_000)
  for _ in 0..11 { _ = post_job(shop, NewJob(1_000, pay_kobo: 2_500)) }
  workers = List.filled_by(20, i => steps.veteran("worker{i}"))
  packs = workers.map(worker => take_pack(worker))

  musa = funded_shop("musa", 1)
  job = post_job(musa, cheap_job())
  for action in ["pay", "drop-checks", "cancel"] {
    flood(musa, job, action)
    (_, newcomer) = enter("/join", "after-{action}")
    if take_pack(newcomer).tasks.size != 5 { panic("a pack is too small") }
    _ = post_job(shop, NewJob(1, pay_kobo: 2_500))
  }

  for i, worker in workers {
    _ = answer_all(worker, packs[i], "y".repeat(2_000))
    if worker.get_json<Earnings>("/earnings").earned_kobo != 1_287_500 { panic("the pay is wrong") }
  }

  _ = exec.stop(server, :kill, 0s)
}

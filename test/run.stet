// Runs the built server with real sockets and files, at the largest size of each request. TASKS
// sets how many tasks are waiting, for timing a larger backlog by hand.
import exec
import settings
import tasks
import unix
import web
import ./steps { NewJob, NewTask, post_job }

// Takes a pack, downloads its files and answers it. Returns how many tasks it had.
fn work(worker: web.Client, allowance: Int, stored: [Text]) -> Int {
  report = steps.report(allowance, stored)
  asked = Clock.monotonic()
  reply = worker.post("/packs", :json(report))
  pack = reply.parse_json<steps.Pack>()
  Log.line("a pack of {pack.tasks.size} took {Clock.monotonic() - asked}")

  received = reply.body.size + pack.downloads.sum(file => {
    worker.request("/files/{file.sha256}", web.Request { max_body: allowance }).body.size
  })

  if not (received <= pack.download_bytes <= allowance) { panic("the pack was too large") }

  _ = steps.answer_all(worker, pack, "\u{1}".repeat(2_000))
  pack.tasks.size
}

fn main() {
  var server = steps.start([steps.large_quota()])
  shop = steps.funded_shop()
  (_, amina) = steps.enter("/join", "amina")

  largest_file = steps.upload(shop, "x".repeat(100_000_000))
  first_job = post_job(shop, NewJob(1_000, NewTask { files: [largest_file] }))
  if work(amina, 101_000_000, []) != 5 { panic("the first pack is the wrong size") }
  _ = shop.post("/jobs/{first_job}/cancel", :empty)

  most_files = List.filled_by(16, i => steps.upload(shop, "file {i}"))
  _ = post_job(shop, NewJob(1_000, NewTask { prompt: "\u{1}".repeat(1_000), files: most_files }))
  most_stored = List.filled_by(14_000, i => i.zero_pad(64))
  for size in [10, 20, 40, 80, 160, 200] {
    if work(amina, 2_000_000, most_stored) != size { panic("a pack is the wrong size") }
  }

  for job in 0..(settings.int("TASKS", 1_000) else 20_000) / 1_000 {
    files: List<Text> = [most_files[0], steps.upload(shop, "catalog {job}")]
    _ = post_job(shop, NewJob(1_000, NewTask {
      prompt: "Does this photo match the catalog?",
      files,
    }))
  }

  if work(amina, 2_000_000, []) != 200 { panic("the backlog gave too small a pack") }
  crowd = tasks.map_index(20, i => work(steps.enter("/join", "worker{i}").1, 100_000, []))
  if crowd.sum() != 100 { panic("someone in the crowd went short") }

  _ = exec.stop(server, :kill, 0s)
  server = steps.start()
  if steps.balance(amina) != 715 * steps.pay { panic("the pay is wrong") }

  // On Windows, :term is a kill.
  stopped = exec.stop(server, :term, 10s)
  if stopped is not :exited(0) and Process.system() is not :windows {
    panic("the server didn't stop cleanly")
  }
}

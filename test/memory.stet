// Fills the built server's memory and sees that packs from before and after are all paid.
import exec
import json
import tasks
import web
import ./steps { Item, NewJob, NewTask, Pack, answer_all, funded_shop, pay, post_job, start }

// Returns none if the server has no room.
fn try_post(member: web.Client, path: Url, body: Str) -> web.Response? {
  call = web.Request { method: "POST", body: :json(body) }
  sent = member.send(path, call)
  if sent.status() is some(503 | 507) { return none }
  sent.require_success(call)
}

// This costs the shop nothing, since each job is refunded. Returns whether any job was accepted.
fn post_and_cancel(shop: web.Client) -> Bool {
  var had_room = false
  for count in [1_000, 100, 5] {
    body = json.encode(NewJob(count, NewTask { prompt: "x".repeat(1_000) }))
    while try_post(shop, "/jobs", body) is some(posted) {
      _ = try_post(shop, "/jobs/{posted.parse_json<Item>().id}/cancel", `{}`)
      had_room = true
    }
  }

  had_room
}

// The store itself would still take a file this small, so only the check of headroom refuses it.
fn check_upload_is_refused(shop: web.Client) {
  call = web.Request { method: "POST", body: :bytes("application/octet-stream", "abc") }
  if shop.send("/files", call).status() != some(507) { panic("an upload took the answers' room") }
}

// Takes packs until the server has no room for another.
fn take_packs(workers: [web.Client]) -> List<Pack> {
  var packs = List<Pack>()
  for worker in workers {
    reply = try_post(worker, "/packs", steps.report()) else break
    packs.push(reply.parse_json<Pack>())
  }

  packs
}

fn main() {
  server = start([exec.Variable { name: "STET_MEMORY", value: "128M" }, steps.large_quota()])
  shop = funded_shop()
  for _ in 0..30 { _ = post_job(shop, NewJob(315)) }
  workers = List.filled_by(30, i => steps.veteran("worker{i}"))
  for _ in workers { _ = post_job(shop, NewJob(200)) }

  early = take_packs(workers[..10])
  if early.size != 10 { panic("a pack was refused though there was room") }

  // A rewrite of the journal holds memory while it runs, so a refusal may not mean that it's full.
  while post_and_cancel(shop) { _ = Timer.sleep(1s) }
  check_upload_is_refused(shop)
  late = take_packs(workers[10..])

  // Every pack that was given is paid in full, even with the longest answers.
  for i, pack in early + late {
    if answer_all(workers[i], pack, "y".repeat(2_000)) != 515 * pay { panic("the pay is wrong") }
  }

  _ = exec.stop(server, :kill, 0s)
}

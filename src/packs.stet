// A phone reports what it has room for, and receives a pack of tasks to do offline.
part proofs/packs

import error
import json { Json }
import settings
import server/http { Request, Response, SignedIn }
import server/rate
import server/saved_state { Tx }
import server/verbs { Verbs }
import ./access
import ./bars
import ./headroom
import ./offer { Candidate, FileRef, Offer, Phone, Terms }
import ./planner
import ./policy { Policy }
import ./search { Found, has_sound_files, is_stored }
import ./single
import ./sizing { TaskLimit }
import ./state { Pack, State, database }
import ./task { Hold, Listing, Task }
import ./units { ByteCount, Kobo, KoboPerMb, Sha256 }

pub fn add_routes(edit router: http.Router<Text>) {
  router.read("GET /packs/:id", show)
  router.with(http.Options { max_body: 1_000_000 }, group => group.write("POST /packs", create))
}

data Report is Json {
  free_bytes: ByteCount,
  allowance_bytes: ByteCount,
  stored_files: List<Sha256> = [],
  kobo_per_mb: KoboPerMb?,
}

fn Report.phone(self, policy: Policy) -> Phone {
  terms = Terms {
    free_bytes: @free_bytes,
    allowance_bytes: @allowance_bytes,
    kobo_per_mb: @kobo_per_mb else policy.kobo_per_mb,
    margin: policy.margin,
  }

  Phone { terms, stored: Set.of<Text>(@stored_files) }
}

// A search for a smaller phone, or at a higher price or margin, would miss work that suits this
// one.
spec fn is_as_reported(phone: Phone, report: Report, policy: Policy) -> Bool {
  phone.terms.free_bytes == report.free_bytes
    and phone.terms.allowance_bytes == report.allowance_bytes
    and phone.terms.kobo_per_mb == (report.kobo_per_mb else policy.kobo_per_mb)
    and phone.terms.margin == policy.margin
    and every file in report.stored_files { phone.stored.has(file) }
}

// Each report leads to a search of every waiting task.
const reports = rate.Rate { name: "reports", n: 30, per: 1m }

fn create(caller: SignedIn<Text>, request: Request, report: Report) -> Response {
  claim before give_pack(_, _, given, _) { given == report }
  claim before give_pack(_, _, _, used) {
    any search.find_tasks returned result_of_search { used == result_of_search }
  }

  claim before search.find_tasks(_, worker, searched_for, _) {
    worker == caller.id and any settings.Given<Policy>.get() returned in_force {
      is_as_reported(searched_for, report, in_force)
    }
  }

  rate.enforce(reports, caller.id)
  phone = report.phone(settings.Given<Policy>.get())
  found = database.read(
    request,
    state => search.find_tasks(state, caller.id, phone, limit_for(state, caller.id)),
  )

  memory = headroom.measure()
  database.write(request, caller, (state, tx) => {
    memory.check()
    http.json_of(201, give_pack(edit state, edit tx, report, found))
  })
}

// This starts from the report and the policy, since the proof of a change knows nothing of what was
// worked out before it.
fn give_pack(edit state: State, edit tx: Tx, report: Report, found: Found) -> PackView {
  claim if succeeds {
    any settings.Given<Policy>.get() returned in_force { suits(result, report, in_force) }
  }

  // The phone is told the figures that were saved.
  claim if succeeds {
    state.packs.row((tx.user_id, result.id)) is some(saved)
      and result.deadline == saved.deadline
      and result.pay_kobo == saved.offer.pay
      and result.data_cost_kobo == saved.offer.data_cost
      and result.download_bytes == saved.offer.download_bytes
      and result.downloads == saved.offer.downloads
  }

  // It's sent all of the pack's tasks, and is to download each of their files that it lacks, once.
  claim if succeeds {
    state.packs.row((tx.user_id, result.id)) is some(saved)
      and lists(state, result.tasks, saved.offer.task_ids)
  }

  claim if succeeds {
    state.packs.row((tx.user_id, result.id)) is some(saved)
      and offer.has_no_repeats(result.downloads)
      and every file: FileRef {
        result.downloads.has(file)
          == (is_needed(old state, saved.offer.task_ids, file)
            and not report.stored_files.any(stored => stored == file.sha256))
      }
  }

  claim before choose(_, worker, used, phone, limit) {
    worker == (old tx).user_id
      and used == found
      and limit > 0
      and any settings.Given<Policy>.get() returned in_force {
        is_as_reported(phone, report, in_force)
      }
  }

  // It's refused only to a worker who still holds a task, or if no plan was found.
  claim if fails {
    (old state).tasks.count_by(it => it.holder, tx.user_id) > 0 or choose failed _
  }

  if state.tasks.count_by(it => it.holder, tx.user_id) > 0 {
    fail error.conflict("Finish the pack that you have first.", code: "pack_open")
  }

  // The store's rule of one pack at a time needs to know that the worker holds nothing.
  prove every key: Text {
    not state.tasks.rows_with(it => it.holder, tx.user_id).has(key)
  }

  prove every key: Text {
    not (state.tasks.row(key)?.status is some(:held(hold)) and hold.worker == tx.user_id)
  }

  policy = settings.Given<Policy>.get()
  id = tx.new_id()
  task_limit = limit_for(state, tx.user_id)
  pack = Pack {
    offer: choose(state, tx.user_id, found, report.phone(policy), task_limit),
    deadline: tx.now + policy.time_allowed,
    task_limit,
  }

  hand_out(edit state, tx, id, pack)
  view(state, id, pack)
}

// The spec's promises about bytes and pay, in the phone's and the operator's own figures.
spec fn suits(pack: PackView, report: Report, policy: Policy) -> Bool {
  exact_cost = pack.download_bytes * (report.kobo_per_mb else policy.kobo_per_mb)
  pack.download_bytes <= report.free_bytes
    and pack.download_bytes <= report.allowance_bytes
    and (pack.data_cost_kobo - 1) * 1_000_000 < exact_cost <= pack.data_cost_kobo * 1_000_000
    and pack.pay_kobo >= pack.data_cost_kobo + policy.margin
}

spec fn lists(state: State, listings: [Listing], ids: [Text]) -> Bool {
  listings.size == ids.size and every i, listed in listings {
    state.tasks.row(ids[i]) is some(task)
      and listed.id == ids[i]
      and listed.prompt == task.prompt
      and listed.pay_kobo == task.pay
      and listed.files == task.files.map(file => file.sha256)
      and listed.choices == task.choices
  }
}

spec fn is_needed(state: State, ids: [Text], file: FileRef) -> Bool {
  any id in ids { state.tasks.row(id) is some(task) and task.files.has(file) }
}

fn limit_for(state: State, worker: Str) -> TaskLimit {
  latest = state.packs.all().under(worker).reversed().limit(1).to_list()
  ((_, id), last) = latest.first() else return sizing.first_limit
  answered = state.tasks.count_by(it => it.answered_in, id)
  sizing.next_limit(last.task_limit, last.offer.task_ids.size, answered)
}

// Plans with those of the tasks that nobody has taken since they were found.
fn choose(state: State, worker: Str, found: Found, phone: Phone, limit: Size) -> Offer {
  claim if succeeds { matches_store(state, result, phone) }
  claim if succeeds {
    planner.keeps_to(result, phone, if found.may_go_over { max(limit, 25) } else { limit })
  }

  claim if succeeds {
    every id in result.task_ids { access.is_open_to(state, worker, id) }
  }

  claim if succeeds and offer.has_no_repeats(found.ids) { offer.has_no_repeats(result.task_ids) }
  claim if has_sound_files(state) and limit > 0 {
    every id in found.ids {
      if access.is_open_to(state, worker, id)
          and state.candidate(id) is some(task)
          and single.makes_a_pack(task, phone) {
        succeeds and single.is_matched_by(result, task, phone)
      }
    }
  }

  // The worker's last answers may have started or lifted a bar since the search looked.
  barred_by = bars.against(state, worker)
  candidates = search.candidates(state, worker, barred_by, found.ids)
  var planned = planner.plan(candidates, phone, limit)
  if planned is none and found.may_go_over {
    planned = planner.plan_smallest(candidates, phone, sizing.max_over_limit)
  }

  if planned is some(made) {
    proof stored_tasks_add_up(state, made, candidates, phone)
    return made
  }

  // Those answers may have changed their limit too.
  has_bar_lifted = found.barred_by.any(requester => not barred_by.has(requester))
  if not found.ids.is_empty() or found.task_limit != limit or has_bar_lifted {
    fail error.conflict("Others have just taken those tasks. Ask again.", code: "try_again")
  }

  fail error.conflict("No waiting work both fits this phone and pays enough.", code: "no_pack")
}

spec fn matches_store(state: State, made: Offer, phone: Phone) -> Bool {
  made.pay == made.task_ids.sum(id => state.tasks.row(id)?.pay else 0)
    and made.download_bytes
      == 1_000
        + made.task_ids.sum(id => state.listed_bytes(id) else 0)
        + made.downloads.sum(file => file.bytes + 1_000)
    and offer.has_no_repeats(made.downloads)
    and every file: FileRef {
      made.downloads.has(file)
        == (not phone.stored.has(file.sha256) and is_needed(state, made.task_ids, file))
    }
}

fn hand_out(edit state: State, tx: Tx, id: Str, pack: Pack) {
  hold = Hold { worker: tx.user_id, pack: id, deadline: pack.deadline }
  spec start = state
  for done, task_id in pack.offer.task_ids {
    invariant every i in 0..done {
      state.tasks.row(pack.offer.task_ids[i])?.status == some(:held(hold))
    }

    invariant every key: Text {
      if pack.offer.task_ids[..done].has(key) {
        start.tasks.row(key) is some(was)
          and was.status is :waiting
          and state.tasks.row(key) == Task { ..was, status: :held(hold) }
      } else {
        state.tasks.row(key) == start.tasks.row(key)
      }
    }

    var task = state.task(task_id)
    if task.status is not :waiting {
      panic("a plan has only waiting tasks, and each of them once")
    }

    task.status = :held(hold)
    state.tasks.put(task_id, task)
  }

  state.packs.insert((tx.user_id, id), pack)
}

// offer.stet's overheads have to cover all of this but the tasks.
data PackView is Json {
  id: Text,
  deadline: Moment,
  pay_kobo: Kobo,
  data_cost_kobo: Kobo,
  download_bytes: ByteCount,
  downloads: List<FileRef>,
  tasks: List<Listing>,  // those that are still to do
}

fn view(state: State, id: Str, pack: Pack) -> PackView {
  spec ids = pack.offer.task_ids
  spec is_untouched = every task_id in ids {
    state.tasks.row(task_id) is some(task) and task.is_held_in(id)
  }

  claim if is_untouched { lists(state, result.tasks, ids) }

  rows = state.tasks.get_all(pack.offer.task_ids)
  prove if is_untouched { rows.size == ids.size }
  prove if is_untouched {
    every i in 0..ids.size { rows[i].0 == ids[i] and state.tasks.row(ids[i]) == rows[i].1 }
  }

  to_do = rows.filter(((_, task)) => task.is_held_in(id))
  prove if is_untouched { to_do == rows }
  PackView {
    id,
    deadline: pack.deadline,
    pay_kobo: pack.offer.pay,
    data_cost_kobo: pack.offer.data_cost,
    download_bytes: pack.offer.download_bytes,
    downloads: pack.offer.downloads,
    tasks: to_do.map(((task_id, task)) => task.listing(task_id)),
  }
}

fn show(caller: SignedIn<Text>, request: Request, id: Str) -> PackView {
  database.read(request, state => view(state, id, access.pack(state, caller.id, id)))
}

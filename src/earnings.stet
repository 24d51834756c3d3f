// What a worker has made after data costs. They pay their carrier for data themselves, so its cost
// is shown here and never taken from their balance.
import json { Json }
import server/http { Request, SignedIn }
import server/verbs { Verbs }
import ./paging { Page, Wanted }
import ./state { Pack, State, database }
import ./units { Kobo }

pub fn add_routes(edit router: http.Router<Text>) {
  router.read("GET /earnings", in_total)
  router.read("GET /packs", by_pack)
}

// The net is negative until enough has been answered to cover the downloads.
data Earnings is Json { earned_kobo: Kobo, data_cost_kobo: Kobo, net_kobo: Int }

fn Earnings.new(earned: Kobo, data_cost: Kobo) -> Earnings {
  Earnings { earned_kobo: earned, data_cost_kobo: data_cost, net_kobo: earned - data_cost }
}

fn in_total(caller: SignedIn<Text>, request: Request) -> Earnings {
  database.read(request, state => {
    Earnings(state.account(caller.id).earned, state.packs.sum_by(it => it.data_cost, caller.id))
  })
}

type PackStatus = open | finished | expired

data PackSummary is Json {
  id: Text,
  status: PackStatus,
  deadline: Moment,
  tasks: Int,
  answered: Int,
  earnings: Earnings,
}

fn summary(state: State, id: Str, pack: Pack) -> PackSummary {
  task_ids = pack.offer.task_ids
  answered = state.tasks.count_by(it => it.answered_in, id)
  status: PackStatus = if answered == task_ids.size {
    :finished
  } else if task_ids.any(task_id => state.task(task_id).is_held_in(id)) {
    :open
  } else {
    :expired
  }

  earnings = Earnings(state.tasks.sum_by(it => it.answered_in, id), pack.offer.data_cost)
  PackSummary { id, status, deadline: pack.deadline, tasks: task_ids.size, answered, earnings }
}

fn by_pack(caller: SignedIn<Text>, request: Request, wanted: Wanted) -> Page<PackSummary> {
  database.read(request, state => {
    newest_first = state.packs.all().under(caller.id).reversed()
    page = newest_first.page(wanted.from, wanted.limit, ((_, id), pack) => summary(state, id, pack))
    Page { items: page.items, next: page.next }
  })
}

// What a worker has made after data costs. They pay their carrier for data themselves, so its cost
// is shown here and never taken from their balance.
import json { Json }
import server/http { Request, SignedIn }
import server/store
import server/verbs { Verbs }
import ./paging { Page, PageQuery }
import ./state { Pack, State, database }
import ./units { Kobo }

pub fn add_routes(edit router: http.Router<Text>) {
  router.read("GET /earnings", in_total)
  router.read("GET /packs", by_pack)
}

// The net is negative until enough has been answered to cover the downloads.
data Earnings is Json { earned_kobo: Kobo, data_cost_kobo: Kobo, net_kobo: Int }

fn Earnings.new(earned: Kobo, data_cost: Kobo) -> Earnings {
  Earnings { earned_kobo: earned, data_cost_kobo: data_cost, net_kobo: earned - data_cost }
}

spec fn Earnings.are(self, earned: Int, data_cost: Int) -> Bool {
  Earnings { earned_kobo, data_cost_kobo, net_kobo } = self
  earned_kobo == earned and data_cost_kobo == data_cost and net_kobo == earned - data_cost
}

fn in_total(caller: SignedIn<Text>, request: Request) -> Earnings {
  claim before totals(_, worker) { worker == caller.id }

  database.read(request, state => totals(state, caller.id))
}

fn totals(state: State, worker: Str) -> Earnings fails nothing {
  claim result.are(
    state.accounts.row(worker)?.earned else 0,
    state.packs.sum_by(it => it.data_cost, worker),
  )

  Earnings(state.account(worker).earned, state.packs.sum_by(it => it.data_cost, worker))
}

type PackStatus = open | finished | expired

data PackSummary is Json {
  id: Text,
  status: PackStatus,
  deadline: Moment,
  tasks: Int,
  answered: Int,
  earnings: Earnings,
}

// Each field comes from this pack, or from the tasks that are held or were answered in it.
spec fn describes(item: PackSummary, pack: Pack, state: State) -> Bool {
  // A new field won't compile until it's listed here.
  PackSummary { id, status, deadline, tasks, answered, earnings } = item
  is_open = any task_id in pack.offer.task_ids {
    state.tasks.row(task_id) is some(task) and task.is_held_in(id)
  }

  deadline == pack.deadline
    and tasks == pack.offer.task_ids.size
    and answered == state.tasks.count_by(it => it.answered_in, id)
    and earnings.are(state.tasks.sum_by(it => it.answered_in, id), pack.offer.data_cost)
    and match status {
      :finished => answered == tasks
      :open => answered != tasks and is_open
      :expired => answered != tasks and not is_open
    }
}

fn summary(state: State, id: Str, pack: Pack) -> PackSummary {
  claim result.id == id and describes(result, pack, state)

  task_ids = pack.offer.task_ids
  answered = state.tasks.count_by(it => it.answered_in, id)
  status: PackStatus = if answered == task_ids.size {
    :finished
  } else if task_ids.any(task_id => state.task(task_id).is_held_in(id)) {
    :open
  } else {
    :expired
  }

  earnings = Earnings(state.tasks.sum_by(it => it.answered_in, id), pack.offer.data_cost)
  PackSummary { id, status, deadline: pack.deadline, tasks: task_ids.size, answered, earnings }
}

fn by_pack(caller: SignedIn<Text>, request: Request, query: PageQuery) -> Page<PackSummary> {
  claim before own_packs(_, worker, _) { worker == caller.id }

  database.read(request, state => own_packs(state, caller.id, query))
}

fn own_packs(state: State, worker: Str, query: PageQuery) -> Page<PackSummary> fails nothing {
  claim every item in result.items {
    state.packs.row((worker, item.id)) is some(own) and describes(item, own, state)
  }

  page = newest_first(state, worker, query)
  Page { items: page.items.map((((_, id), pack)) => summary(state, id, pack)), next: page.next }
}

fn newest_first(state: State, worker: Str, query: PageQuery) -> store.Page<((Text, Text), Pack)> {
  claim every item in result.items { item.0.0 == worker and state.packs.row(item.0) == item.1 }

  state.packs.all()
    .under(worker)
    .reversed()
    .page(query.from, query.limit, (key, pack) => (key, pack))
}

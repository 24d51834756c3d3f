// Who may see and do what. Another member's row gets 404, as if it didn't exist.
import error
import server/attachments
import ./bars
import ./state { Job, Pack, State }
import ./task { Task }

// Anyone can join, so a member may store files and jobs only once the operator has had money from
// them.
pub fn check_has_deposit(state: State, member: Str) {
  if state.account(member).deposited == 0 {
    fail error.new(402, "Make a deposit before you upload files or post jobs.", code: "no_deposit")
  }
}

// A file is for the member who uploaded it, and for a worker while they hold a task that needs it.
// Returns each copy of it that this member may have, with its owner. The order decides which is
// sent: the lenders' come first, and the member's own comes last.
pub fn file_copies(state: State, member: Str, sha256: Str) -> List<(Text, attachments.File)> {
  var owners = List<Text>()
  for lender in lenders(state, member, sha256) { owners.push_unique(lender) }
  owners.push_unique(member)
  owners.filter_map(owner => (owner, try state.files.get((owner, sha256))))
}

// The requesters whose copies of a file a worker may have, if they hold a task that needs it, in
// the order of their tasks in the pack. A download can only resume from the same copy, so the list
// doesn't change as tasks are answered.
fn lenders(state: State, worker: Str, sha256: Str) -> List<Text> {
  held = state.tasks.all_with_key(it => it.holder, worker).values()
  some(:held(hold)) = held.first_where(task => task.needs(sha256))?.status else return []
  given = state.packs.get((worker, hold.pack)) else panic("only a pack holds a task")
  tasks = given.offer.task_ids.map(id => state.task(id))
  tasks.filter(task => task.needs(sha256)).map(task => task.requester)
}

pub fn job(state: State, member: Str, id: Str) -> Job { error.found(state.jobs.get((member, id))) }

pub fn pack(state: State, member: Str, id: Str) -> Pack {
  error.found(state.packs.get((member, id)))
}

pub fn may_take(worker: Str, barred_by: Set<Text>, task: Task) -> Bool {
  task.status is :waiting and task.requester != worker and not barred_by.has(task.requester)
}

// For claims, which shouldn't share a mistake in `may_take`.
pub spec fn is_open_to(state: State, worker: Str, id: Str) -> Bool {
  state.tasks.row(id) is some(task)
    and task.status is :waiting
    and task.requester != worker
    and not bars.is_in_force(state, task.requester, worker)
}

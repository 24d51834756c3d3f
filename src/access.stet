// Who may see and do what. Another member's row gets 404, as if it didn't exist.
import error
import server/attachments
import ./state { Job, Pack, State }
import ./task { Task }

// Anyone can join, so a member may store files only once the operator has had money from them.
pub fn check_may_upload(state: State, member: Str) {
  if state.account(member).deposited == 0 {
    fail error.new(402, "Make a deposit before you upload files.", code: "no_deposit")
  }
}

// A file is for the member who uploaded it, and for a worker while they hold a task that needs it.
pub fn file(state: State, member: Str, sha256: Str) -> attachments.File {
  held = state.tasks.all_with_key(it => it.holder, member).values()
  needing = held.first_where(task => task.files.any(needed => needed.sha256 == sha256))
  error.found(state.files.get((needing?.requester else member, sha256)))
}

pub fn job(state: State, member: Str, id: Str) -> Job { error.found(state.jobs.get((member, id))) }

pub fn pack(state: State, member: Str, id: Str) -> Pack {
  error.found(state.packs.get((member, id)))
}

pub fn may_take(worker: Str, task: Task) -> Bool {
  task.status is :waiting and task.requester != worker
}

// For claims, which shouldn't share a mistake in `may_take`.
pub spec fn is_open_to(state: State, worker: Str, id: Str) -> Bool {
  state.tasks.row(id) is some(task) and task.status is :waiting and task.requester != worker
}

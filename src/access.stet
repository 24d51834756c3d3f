// Who may see and do what. Another member's row gets 404, as if it didn't exist.
import error
import server/attachments
import ./state { Job, State }

// Anyone can join, so a member may store files only once the operator has had money from them.
pub fn check_may_upload(state: State, member: Str) {
  if state.account(member).deposited == 0 {
    fail error.new(402, "Make a deposit before you upload files.", code: "no_deposit")
  }
}

pub fn file(state: State, member: Str, sha256: Str) -> attachments.File {
  error.found(state.files.get((member, sha256)))
}

pub fn job(state: State, member: Str, id: Str) -> Job { error.found(state.jobs.get((member, id))) }

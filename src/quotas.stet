// How many tasks, and how many bytes of files, one member may have. policy.stet has the figures.
import error
import ./state { State }

// Canceled tasks count, since they cost their requester nothing and are still stored.
pub fn check_tasks(state: State, member: Str, new_tasks: Size, quota: Int) {
  if state.count_unanswered(member) + new_tasks > quota {
    fail error.conflict("You may have at most {quota} tasks without an answer.", code: "task_quota")
  }
}

pub fn check_files(stored_bytes: Size, new_bytes: Size, quota: Int) {
  if stored_bytes + new_bytes > quota {
    fail error.new(403, "Your files may total at most {quota} bytes.", code: "over_quota")
  }
}

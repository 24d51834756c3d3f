// Keeps memory free for the answers to held tasks, since those have to be saved to be paid.
import error
import server/config
import ./sizing
import ./state { database }

// An answer may have 2,000 bytes, and a row that long can take twice its size.
const bytes_per_answer = 6_000

pub type Headroom { is_enough: Bool }

// Call this before a change that adds a file, a job or a pack, since a change can't look at memory.
pub fn measure() -> Headroom {
  held = database.state().tasks.all_by(it => it.holder).count()
  Headroom { is_enough: config.has_memory_for_growth((held + sizing.max_limit) * bytes_per_answer) }
}

// Call this inside the change, so that a repeated request still gets its first reply.
pub fn Headroom.check(self) {
  if not @is_enough {
    fail error.new(507, "the memory that's left is kept for answers", code: "memory")
  }
}

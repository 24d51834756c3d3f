// One question for one worker, such as whether a photo shows the right product.
import server/store
import ./offer { FileRef }
import ./units { Pay }

pub type Prompt = Text where not it.is_blank() and it.size <= 1_000

pub data Task {
  job: Text,
  requester: Text,
  pay: Pay,
  prompt: Prompt,
  files: List<FileRef>,  // with no repeats
}

pub data TaskIndexes { job: store.Index<Text> }

pub TaskIndexes is store.Indexes<Text, Task> {
  fn add_keys(edit self, _id: Text, task: Task) { @job.add(task.job) }
}

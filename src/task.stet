// One question for one worker, such as whether a photo shows the right product.
import json { Json }
import server/store
import ./offer { Candidate, FileRef }
import ./units { Kobo, Pay }

pub type Prompt = Text where not it.is_blank() and it.size <= 1_000

pub type Choice = Text where not it.is_blank() and it.size <= 40

pub type Choices = List<Choice>
  where 2 <= it.size <= 8 and are_different(it), "must be 2 to 8 different strings"

fn are_different(choices: [Choice]) -> Bool {
  every i in 0..choices.size {
    every j in 0..i { choices[i] != choices[j] }
  }
}

// A task's place in a worker's pack.
pub data Hold { worker: Text, pack: Text, deadline: Moment }

// A hold outlasts its deadline, so that an answer that was sent in time is still paid after a slow
// upload or a wait in the server's queue.
const grace = 5m

pub fn Hold.lapses_at(self) -> Moment { @deadline + grace }

// When the service last started.
pub data Startup { at: Moment }

// No hold lapses before this, since phones couldn't return their work while the service was down.
// It's rounded up because the time of a change is in whole milliseconds.
pub fn Startup.first_hour_end(self) -> Moment { (@at + 1h).round_up(1ms) }

pub type AnswerText = Text where not it.is_blank() and it.size <= 2_000
pub data Answer { worker: Text, pack: Text, text: AnswerText, at: Moment }

pub type Status = waiting | held(Hold) | answered(Answer) | canceled

pub data Task {
  job: Text,
  requester: Text,
  pay: Pay,
  prompt: Prompt,
  files: List<FileRef>,  // with no repeats
  status: Status = :waiting,
  choices: Choices? = none,  // its job's
  expected: Choice? = none,  // This makes it a check, which no worker may find out.
  is_dropped: Bool = false,  // A dropped check counts toward no bar.
  copy_of: Text? = none,     // the id of the task that it redoes
  next_pay: Pay? = none,     // its job's pay, if that has changed while it's been held
} where is_a_choice(expected, choices) and (next_pay is none or status is :held(_))

pub fn is_a_choice(expected: Choice?, choices: Choices?) -> Bool {
  key = expected else return true
  choices is some(listed) and listed.has(key)
}

pub fn Task.accepts(self, text: Str) -> Bool {
  choices = @choices else return true
  choices.any(choice => choice == text)
}

// What it's offered at, now or when it comes back from a pack.
pub fn Task.asking_pay(self) -> Pay { @next_pay else @pay }

// What it takes from its requester's balance, whether that's set aside or already paid. A held task
// may be answered or come back, so it takes enough for either.
pub fn Task.committed(self) -> Kobo {
  if @status is :canceled { 0 } else { max(@pay, @asking_pay()) }
}

// The task once its job's pay has changed. A held one keeps the pay that its worker was promised.
pub fn Task.repriced(self, pay: Pay) -> Task {
  match @status {
    :waiting => Task { ..self, pay }
    :held(_) => Task { ..self, next_pay: if pay == @pay { none } else { pay } }
    :answered(_) | :canceled => self
  }
}

pub fn Task.is_held_in(self, pack: Str) -> Bool { @status is :held(hold) and hold.pack == pack }

pub fn Task.needs(self, sha256: Str) -> Bool { @files.any(file => file.sha256 == sha256) }

pub fn Task.answer(self) -> Answer? {
  if @status is :answered(answer) { answer } else { none }
}

pub type Verdict = right | wrong

// Only a check that has been answered has one.
pub fn Task.verdict(self) -> Verdict? {
  (:answered(answer), some(key)) = (@status, @expected) else return none
  if answer.text == key { :right } else { :wrong }
}

// Whether it's a check that this worker has answered, and that hasn't been dropped.
spec fn Task.counts_for(self, worker: Str) -> Bool {
  @expected is not none
    and not @is_dropped
    and @status is :answered(answer)
    and answer.worker == worker
}

pub spec fn Task.counts_against(self, worker: Str) -> Bool {
  @counts_for(worker)
    and @status is :answered(answer)
    and @expected is some(key)
    and answer.text != key
}

// A Status without its details, for counting and for showing to a requester.
pub type Stage = waiting | held | answered | canceled

pub fn Task.stage(self) -> Stage {
  match @status {
    :waiting => :waiting
    :held(_) => :held
    :answered(_) => :answered
    :canceled => :canceled
  }
}

// A proof knows that a walk of one key misses no row, but not that a walk of a range does.
pub const whole_queue = ""

pub data TaskIndexes {
  job: store.Index<Text>,
  stage: store.Index<(Text, Text)>,    // by the stage's name, and then by job
  waiting: store.Index<Text>,          // waiting tasks, all under `whole_queue`
  waiting_with: store.Index<Text>,     // waiting tasks, by each of their files
  holder: store.Index<Text>,           // held tasks, by worker
  answered_in: store.Index<Text>,      // answered tasks and their pay, by pack
  unanswered: store.Index<Text>,       // waiting, held and canceled tasks, by requester
  verdict: store.Index<(Text, Text)>,  // answered checks, by the verdict's name and then by job
  checked: store.Index<(Text, Text)>,  // those not dropped, by requester and worker
  failed: store.Index<(Text, Text)>,   // those of them that are wrong
  failed_by: store.Index<Text>,        // the same, by worker alone
  copy_of: store.Index<Text>,          // The store refuses a second copy of a task.
  lapses: store.Due,
}

pub TaskIndexes is store.Indexes<Text, Task> {
  fn add_keys(edit self, _id: Text, task: Task) {
    claim every id: Text { @job.has(id) == ((old @job).has(id) or id == task.job) }

    claim every worker: Text {
      @holder.has(worker)
        == ((old @holder).has(worker) or (task.status is :held(held) and held.worker == worker))
    }

    claim every member: Text {
      @unanswered.has(member)
        == ((old @unanswered).has(member)
          or (task.status is not :answered(_) and task.requester == member))
    }

    claim every pair: (Text, Text) {
      @checked.has(pair)
        == ((old @checked).has(pair) or (task.requester == pair.0 and task.counts_for(pair.1)))
    }

    claim every pair: (Text, Text) {
      @failed.has(pair)
        == ((old @failed).has(pair) or (task.requester == pair.0 and task.counts_against(pair.1)))
    }

    claim every worker: Text {
      @failed_by.has(worker) == ((old @failed_by).has(worker) or task.counts_against(worker))
    }

    claim if task.status is :waiting { @waiting.has(whole_queue) }

    @job.add(task.job)
    @stage.add((task.stage().name, task.job))
    if task.status is not :answered(_) { @unanswered.add(task.requester) }
    if task.copy_of is some(original) { @copy_of.add_unique(original) }
    if (task.status, task.verdict()) is (:answered(given), some(verdict)) {
      @verdict.add((verdict.name, task.job))
      if not task.is_dropped { @checked.add((task.requester, given.worker)) }
      if not task.is_dropped and verdict is :wrong {
        @failed.add((task.requester, given.worker))
        @failed_by.add(given.worker)
      }
    }

    match task.status {
      :waiting => {
        @waiting.add(whole_queue)
        for file in task.files { @waiting_with.add(file.sha256) }
      }
      :held(hold) => {
        @holder.add(hold.worker)
        @lapses.add(hold.lapses_at())
      }
      :answered(answer) => @answered_in.add_amount(answer.pack, task.pay)
      :canceled => {}
    }
  }
}

// A task as a phone receives it.
pub data Listing is Json {
  id: Text,
  prompt: Text,
  pay_kobo: Pay,
  files: List<Text>,
  choices: Choices?,
}

pub fn Task.listing(self, id: Str) -> Listing {
  Listing {
    id,
    prompt: @prompt,
    pay_kobo: @pay,
    files: @files.map(file => file.sha256),
    choices: @choices,
  }
}

// A check reaches a phone just as it would if it weren't one.
pub proof fn listing_hides_checks(task: Task, id: Str) {
  claim task.listing(id) == Task { ..task, expected: none, is_dropped: false }.listing(id)
}

pub fn Task.candidate(self, id: Str) -> Candidate {
  text_bytes = json.encode(@listing(id)).size + ",".size
  Candidate { id, pay: @pay, text_bytes, files: @files }
}

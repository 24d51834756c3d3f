// What a set of tasks would cost a phone, and whether it may be offered. Only `make` creates an
// Offer, so no mistake in choosing tasks can lead to a pack that's too large or pays too little.
import server/store
import ./units { ByteCount, FileSize, Kobo, KoboPerMb, Pay, bytes_per_mb }

// A phone pays for more than the files' contents. These cover the HTTP headers and fixed fields of
// the pack's own response, and for each file, its headers and its line in that response.
pub const pack_overhead = 1_000
pub const file_overhead = 1_000

pub data FileRef { sha256: Text, bytes: FileSize }

pub fn FileRef.download_bytes(self) -> Int { @bytes + file_overhead }

// A task that could go in a pack. `text_bytes` is the room that it takes in the pack's response.
pub data Candidate { id: Text, pay: Pay, text_bytes: FileSize, files: List<FileRef> }

// What the phone stated, and the margin that the service requires.
pub data Terms {
  free_bytes: ByteCount,
  allowance_bytes: ByteCount,
  kobo_per_mb: KoboPerMb,
  margin: Kobo,
}

pub fn Terms.budget(self) -> Int { min(@free_bytes, @allowance_bytes) }

// Whether a pack of this many bytes would fit, and leave the margin out of this pay.
pub fn Terms.allow(self, bytes: ByteCount, pay: Kobo) -> Bool {
  bytes <= @budget() and pay - cost_of(bytes, @kobo_per_mb) >= @margin
}

// `stored` has the hashes of the files that are already on the phone.
pub data Phone { terms: Terms, stored: Set<Text> }

pub type Offer {
  pub readonly terms: Terms,
  pub readonly task_ids: List<Text>,
  pub readonly downloads: List<FileRef>,
  pub readonly download_bytes: ByteCount,
  pub readonly pay: Kobo,
  pub readonly data_cost: Kobo,
}
  claim not @task_ids.is_empty()
  claim @download_bytes <= @terms.free_bytes and @download_bytes <= @terms.allowance_bytes
  claim @data_cost * 1_000_000 >= @download_bytes * @terms.kobo_per_mb
  claim @pay >= @data_cost + @terms.margin

pub Offer is store.Row

// What the worker keeps if they finish every task.
pub fn Offer.net(self) -> Int { @pay - @data_cost }

// Whether its figures are those of just these tasks, on this phone.
pub spec fn Offer.is_for(self, tasks: [Candidate], phone: Phone) -> Bool {
  @task_ids == tasks.map(task => task.id)
    and @pay == tasks.sum(task => task.pay)
    and @download_bytes
      == pack_overhead
        + tasks.sum(task => task.text_bytes)
        + @downloads.sum(file => file.bytes + file_overhead)
    and has_no_repeats(@downloads)
    and every file: FileRef {
      @downloads.has(file)
        == (not phone.stored.has(file.sha256) and tasks.any(task => task.files.has(file)))
    }
}

pub spec fn has_no_repeats<T: Exact + Equal>(items: [T]) -> Bool {
  every i in 0..items.size {
    every j in 0..i { items[i] != items[j] }
  }
}

// What these files add to the download, after those of the `earlier` tasks.
pub spec fn added_bytes(files: [FileRef], earlier: [Candidate], stored: Set<Text>) -> Int {
  claim result >= 0

  files.sum(file => if is_at_hand(file, earlier, stored) { 0 } else { file.bytes + file_overhead })
}

pub spec fn is_at_hand(file: FileRef, earlier: [Candidate], stored: Set<Text>) -> Bool {
  stored.has(file.sha256) or any task in earlier { task.files.has(file) }
}

// The bytes of the tasks' files, counted a task at a time, as the planner does.
pub spec fn file_bytes(tasks: [Candidate], stored: Set<Text>) -> Int {
  last = tasks.last() else return 0
  earlier = tasks[..tasks.size - 1]
  file_bytes(earlier, stored) + added_bytes(last.files, earlier, stored)
}

// Returns none if there are no tasks, if they don't fit the phone or if they pay too little.
pub fn make(tasks: [Candidate], phone: Phone) -> Offer? {
  spec files = missing_files(tasks, phone.stored)
  spec total = pack_overhead
    + tasks.sum(task => task.text_bytes)
    + files.sum(file => file.bytes + file_overhead)
  spec spare_pay = tasks.sum(task => task.pay) - phone.terms.margin
  claim (result is not none)
    == (not tasks.is_empty()
      and total <= phone.terms.free_bytes
      and total <= phone.terms.allowance_bytes
      and spare_pay * 1_000_000 >= total * phone.terms.kobo_per_mb)
  claim if result is some(offer) {
    offer.terms == phone.terms
      and offer.task_ids == tasks.map(task => task.id)
      and offer.downloads == files
      and offer.download_bytes == total
      and offer.pay == tasks.sum(task => task.pay)
      and (offer.data_cost - 1) * 1_000_000 < total * phone.terms.kobo_per_mb
  }

  claim if result is some(offer) { offer.is_for(tasks, phone) }

  terms = phone.terms
  downloads = missing_files(tasks, phone.stored)
  download_bytes = pack_overhead
    + tasks.sum(task => task.text_bytes)
    + downloads.sum(file => file.download_bytes())
  pay = tasks.sum(task => task.pay)
  if tasks.is_empty() or not terms.allow(download_bytes, pay) { return none }

  data_cost = cost_of(download_bytes, terms.kobo_per_mb)
  Offer { terms, task_ids: tasks.map(task => task.id), downloads, download_bytes, pay, data_cost }
}

// The files that the tasks need and the phone lacks, each listed once.
fn missing_files(tasks: [Candidate], stored: Set<Text>) -> List<FileRef> {
  claim every file: FileRef {
    result.has(file) == (not stored.has(file.sha256) and tasks.any(task => task.files.has(file)))
  }

  claim every i in 0..result.size {
    every j in 0..i { result[i] != result[j] }
  }

  claim result.sum(file => file.bytes + file_overhead) <= file_bytes(tasks, stored)

  var missing = Set<FileRef>()
  for at, task in tasks {
    invariant missing.keys().sum(one => one.bytes + file_overhead)
      <= file_bytes(tasks[..at], stored)

    for done, file in task.files {
      invariant missing.keys().sum(one => one.bytes + file_overhead)
        <= file_bytes(tasks[..at], stored) + added_bytes(task.files[..done], tasks[..at], stored)
      invariant every one: FileRef {
        missing.has(one)
          == (not stored.has(one.sha256)
            and (is_at_hand(one, tasks[..at], stored) or task.files[..done].has(one)))
      }

      if not stored.has(file.sha256) { missing.add(file) }
    }
  }

  missing.keys()
}

// Rounds up to a whole kobo, so that rounding never eats into the margin.
fn cost_of(bytes: ByteCount, kobo_per_mb: KoboPerMb) -> Kobo {
  claim (result - 1) * 1_000_000 < bytes * kobo_per_mb <= result * 1_000_000

  (bytes * kobo_per_mb).ceil_div(bytes_per_mb)
}

# Task Packs for Small Phones

This is an HTTP service that puts together packs of paid, offline work to fit a phone's storage and
data. It's for workers in Kano who check product photos and voice clips on cheap phones, where every
megabyte that they download eats into their pay.

A *requester* posts a *job*, which is a list of tasks that each pay the same. A *worker's* phone
reports its free space, its data allowance and the files that it has, and gets a *pack* of tasks
that reuses those files where it can. Answers come back a few at a time, and each is paid into the
worker's balance as it arrives. Anyone may join, and a member may be both a worker and a requester.
Balances are in kobo. Real money moves outside the service, and the *operator* records each deposit
and payout.

## Running it

Build the service, and start it with a name and a password for its operator. It listens on
127.0.0.1:8080, and keeps its data in the folder `data`.

    stet build
    OPERATOR_NAME=operator OPERATOR_PASSWORD='a long password' tmp/main

In another shell, take one task from its requester's deposit to its worker's pay. The example needs
`curl` and `python3`.

```sh
call() { token=$1 route=$2; shift 2; curl -s "127.0.0.1:8080$route" -H "Authorization: Bearer $token" "$@"; }
field() { python3 -c "import json, sys; print(json.load(sys.stdin)$1)"; }
enter() { curl -s "127.0.0.1:8080$1" -d "name=$2&password=a+long+password" | field '["token"]'; }

operator=$(enter /login operator) shop=$(enter /join shop) amina=$(enter /join amina)
member=$(call $shop /account | field '["member"]')
call $operator /transfers --json '{"reference":"bank-1","member":"'$member'","direction":"deposit","kobo":10000}'
photo=$(call $shop /files --data-binary 'a photo' | field '["sha256"]')
call $shop /jobs --json '{"title":"Rice","pay_kobo":2500,"tasks":[{"prompt":"Is it sealed?","files":["'$photo'"]}]}'

task=$(call $amina /packs --json '{"free_bytes":5000000,"allowance_bytes":2000000}' | field '["tasks"][0]["id"]')
call $amina /files/$photo
call $amina /answers --json '{"answers":[{"task":"'$task'","answer":"yes"}]}'
call $amina /earnings    # {"earned_kobo":2500,"data_cost_kobo":1,"net_kobo":2499}
```

The operator recorded the shop's deposit, and the shop posted a task about a photo. Amina got it in
a pack, downloaded the photo and answered. She earned 2,500 kobo, and her data cost her 1.

## Routes

| Who | Route | |
|-|-|-|
| Anyone | `POST /join`, `POST /login` | Takes `name` and `password`, and returns a bearer `token` |
| A member | `GET /account`, `POST /logout` | Their id and balance, and the end of a session |
| A worker | `POST /packs` | Takes `free_bytes` and `allowance_bytes`, and optionally `stored_files` (SHA-256 hashes) and `kobo_per_mb` |
| | `GET /packs/:id` | The pack again, with the tasks that are still to do |
| | `GET /files/:sha256` | A file that one of those tasks needs. Resume with `Range` and `If-Range` |
| | `POST /answers` | Gives an outcome for each: `paid`, `already_paid`, `not_held` (too late, or not theirs) or `invalid` (blank, too long, not text or not one of the task's `choices`) |
| | `GET /earnings`, `GET /packs` | Earnings after data costs, in total and by pack, newest first |
| A requester | `POST /files` | Stores the body, once they've made a deposit. Sending it again repairs a copy that's damaged or lost |
| | `POST /jobs` | Posts tasks, once they've made a deposit, and sets `pay_kobo` aside for each |
| | `GET /jobs`, `GET /jobs/:id` | How many tasks are waiting, held, answered, canceled and `suspect`, and `checks_right` and `checks_wrong` |
| | `GET /jobs/:id/tasks` | Each task, with its `pay_kobo`, answer, `expected`, `suspect` and `redone_as` |
| | `POST /jobs/:id/pay` | Takes `pay_kobo`, and offers the job's remaining work at that pay |
| | `POST /jobs/:id/cancel` | Refunds waiting tasks now, and held ones if they expire |
| | `POST /jobs/:id/redo` | Posts a new job, with a copy of each suspect task that hasn't been redone |
| | `POST /jobs/:id/drop-checks` | Stops the job's checks from counting toward any bar |
| The operator | `POST /transfers` | Records a `deposit` or a `payout`, once for each `reference` |
| | `GET /accounts` | The balance of everyone whose money has moved |

A list takes `?limit=` and `?from=`, which is the last page's `next`. A refusal has an `error` code
and a `message`. `POST /packs` gives 409 with `no_pack` if it finds nothing that fits and pays,
`pack_open` if the worker has a pack to finish, or `try_again` if others have just taken its tasks.
A phone that loses the reply can repeat its `Idempotency-Key`, or find the pack in `GET /packs`.

A job, a redo, a pack and a transfer give their first reply to a repeated key, for a day. The other
routes ignore keys, including `pay`, `cancel`, `drop-checks`, uploads and answers. They run again,
which is safe, except that a late repeat of a change of pay undoes any that came after it. A very
large reply isn't kept, so the repeat of a pack of 1.5 MB gets 409 `already_done`.

`POST /jobs` refuses a job whole, with 402 `no_deposit`, 409 `task_quota` or 402 `low_balance`,
which it checks in that order. Jobs that are already stored carry on, whatever the quota.
A `redo` is refused in the same ways, but first with 409 `nothing_to_redo`.

A job may have 1,000 tasks, each with 16 files, a prompt of 1,000 bytes and an answer of 2,000. A
file may have 100 MB. A phone may list about 14,000 files, and ask for a pack 30 times a minute.

## Changing a job's pay

`POST /jobs/:id/pay` with `{"pay_kobo":500}` raises or cuts the pay, and returns the job. A rise is
taken from the balance at once, and a cut is returned to it. Tasks keep their ids and their place in
the queue, and no quota is used. It's refused whole, with 409 `job_canceled`, or with 402
`low_balance` if the balance can't cover all of the rise. A member may ask 30 times a minute, over
all of their jobs, and one more gets 429 `too_many`.

- **Waiting tasks** get the new pay, checks included. **Answered ones** keep what they were paid.
- **A task in a pack** pays what its worker was promised, and gets the new pay only if it comes back
  unanswered. Until then, the larger of the two is set aside for it. So a cut is returned when it
  comes back, and a rise is returned if it's answered or its job is canceled.
- **A `redo`** takes the pay that the job has then. Its copies are another job, with its own pay.

## Catching careless answers

A job may have `choices`: 2 to 8 different strings, none blank or over 40 bytes. They reach the
phone with each task, and an answer has to be exactly one of them. A task that has `expected` is a
*check*. It looks and pays like any other, whether its answer is right or wrong. This goes on from
the example above, and Amina now gets three checks wrong:

```sh
call $operator /transfers --json '{"reference":"bank-2","member":"'$member'","direction":"deposit","kobo":10000}'
job=$(call $shop /jobs --json '{"title":"Seals","pay_kobo":600,"choices":["yes","no"],"tasks":[
  {"prompt":"Is bag 1 sealed?","expected":"no"}, {"prompt":"Is bag 2 sealed?"},
  {"prompt":"Is bag 3 sealed?","expected":"no"}, {"prompt":"Is bag 4 sealed?","expected":"no"}]}' | field '["id"]')

pack=$(call $amina /packs --json '{"free_bytes":5000000,"allowance_bytes":2000000}')
for i in 0 1 2 3; do
  call $amina /answers --json '{"answers":[{"task":"'$(echo "$pack" | field "['tasks'][$i]['id']")'","answer":"yes"}]}'
done
call $shop /jobs/$job                      # "checks_right":0,"checks_wrong":3,"suspect":4
call $shop /jobs/$job/redo -X POST         # a new job of four tasks, which Amina isn't offered
call $shop /jobs/$job/drop-checks -X POST  # if the key was wrong: "suspect":0,"checks_dropped":true
```

- **A bar.** A requester bars a worker while at least three of the checks that she has answered, in
  all of their jobs, are wrong, and those are more than a quarter of them. Her new packs are made as
  if that requester's tasks weren't waiting. She keeps the pack that she holds, and is paid for it,
  and its answers can lift the bar.
- **Suspect tasks** are all of the requester's that were answered by a worker whom they bar now,
  in any job. A `redo` pays for the copies anew, and the originals keep their answers and their pay.
- **A wrong key.** After `drop-checks`, none of that job's checks counts toward a bar, whenever it's
  answered, and later copies of them have no `expected`.

Checks have limits. A pack may have no checks, since tasks are chosen without regard to them. A long
good record delays a bar: after 300 right answers, it takes 101 wrong ones. A new account starts
clean, and anyone may join.

## How a pack is made

- **Its bytes** are each new file once, the text and choices of its tasks, and 1,000 bytes for the
  pack and for each file, to cover HTTP headers. TCP, TLS and repeated downloads aren't counted.
- **Its tasks** are chosen to leave the worker the most after data costs, so stored files are free
  and shared ones are cheap. The search is greedy, and may miss the very best pack. If the jobs
  together give no pack, each is tried by itself, oldest first. So nobody gets `no_pack` while one
  job would give them a pack were it the only one waiting, unless its requester bars them. A pack
  that takes a mix of jobs may still be missed.
- **Its size** has a limit of 5 tasks at first. Finishing a pack raises that to twice the pack's
  size, up to 200. Letting one expire cuts the limit by the share that was left undone, but by no
  more than half, and not below 5. If no pack is found within the limit, one may go over it, to 25
  tasks at most, with only as many as it takes to meet the margin.
- **Its deadline** has five minutes' grace for a slow upload. Unanswered tasks then go to others.
  No task is taken back in the first hour after the service starts, so that phones can return the
  work that an outage held up. The deadline that's shown doesn't change.

## Operating it

### Settings

The service reads these environment variables when it starts. If a number is out of range, it names
the setting and exits with code 2.

| Setting | Default | |
|-|-|-|
| `HOST`, `PORT`, `DATA` | 127.0.0.1, 8080, data | Where it listens, and the folder for its data |
| `OPERATOR_NAME`, `OPERATOR_PASSWORD` | none | The one account that records transfers |
| `MARGIN_KOBO` | 2000 | The least that a pack pays beyond its data cost |
| `KOBO_PER_MB` | 50 | The price of data, for a phone that reports none |
| `PACK_HOURS` | 24 | The time from getting a pack to its deadline |
| `TASK_QUOTA` | 50000 | The most tasks without an answer that a member may have, whether waiting, held or canceled |
| `FILE_QUOTA_BYTES` | 1073741824 | The most that one requester's files may total, at least 1. Stored files stay usable if it's lowered |

### Replacing the operator or their password

A start with `OPERATOR_NAME` makes that account the only operator, with just that password, and ends
its sessions. So to shut out a password that has leaked, restart with a new one. Former operators
become ordinary members, and their transfers stand. If the name is an ordinary member's, or the name
or the password isn't allowed, nothing changes and the log warns of it. A service with no members
yet then refuses to start. A password needs 8 characters or more, and can't be a common one.

### Files and the disk

A new file gets 403 `over_quota` if it would take its requester past `FILE_QUOTA_BYTES`, or 507
`too_many_files` past 100,000 files. A file that's uploaded again counts once, and a download of it
still resumes. It then takes twice its size on disk, since a spare copy is kept in `DATA/spares` for
that. Losing a spare only makes such a download start again.

Accounts, files, jobs and answers are never deleted. The operator has to watch the disk, because a
full one refuses work that's on time.

### Memory

Rows are kept in memory and journaled to disk, and each held task keeps 6 KB of memory free for its
answer. New files, jobs and packs get 507 once the rows and that room come to 70% of `STET_MEMORY`,
which is the machine's memory unless it's set. Answered tasks have no quota, so the operator has to
watch the memory too.

### Speed

Each request for a pack looks at every waiting task. With 100,000 of them, a pack or a refusal took
0.2 to 0.5 s. Queues that were built to be slow took 0.8 to 1.4 s. In those, every job nearly made a
pack from files shared at random, and either each task had 16 files or the worker's limit was 200. A
barred worker waits about as long, or up to half as long again if each of her tasks shares many
files with those that the bar hides.

Counting suspect tasks reads a job's answers, so a page of 200 jobs with 1,000 answers each took
0.2 s.

## What's proved and what's tested

`stet prove --thorough` checks the proofs, and `stet test --thorough --scripts` runs the tests. The
rules that they're about are listed in NOTES.md.

The proofs take the store, HTTP and sign-in libraries on trust. They don't rule out a panic, a
timeout or a failed save, after which a phone has to send its request again. While the memory or the
disk is full, that may fail too, and work that isn't saved in time goes unpaid.

### Proved for every route

These hold for every route and background job, and are checked again before each save
(src/invariants.stet).

- A new pack's pay is the sum of its stored tasks' pay, and covers its data cost plus the operator's
  margin. Its bytes add up from those tasks' text and its listed downloads.
- A pack that goes over its worker's limit has at most 25 tasks. Working out the limit is only
  tested.
- A task's files are its requester's uploads, at their real sizes.
- Only its owner stores or replaces a file, and none is removed.
- Only someone with the operator's role records a transfer. Who has that role is only tested.
- A task's pay never changes while it's held, or once it's answered or canceled.
- Only a job's requester changes its pay, or what its tasks are offered at, and a task can only move
  to its job's pay. That a new task starts with its job's pay and choices is only tested.
- A task is added only for a member who has made a deposit, and never takes them past their quota.
- A task is canceled only if its requester has canceled its job, and it stays canceled. That a
  cancel reaches, and so refunds, every task that it should is only tested.
- A task becomes held only by a new pack that lists it, and all of that pack's tasks are held for
  its worker. Nobody comes to hold two packs, or their own task.
- Nobody is given a task while its requester bars them. The bar is worked out from the checks that
  they've answered, less those marked as dropped.
- A check is marked as dropped only if its job's checks are, and it stays so. That `drop-checks`
  marks every one is only tested.
- An answer to a task with choices is one of them.
- A pack gets the operator's time. No task is taken away until five minutes after its deadline, and
  none in the first hour after the service starts. Noting when it started is only tested.
- Earnings grow by just the pay of the tasks that a worker answers, and an answer never changes.
- A requester is charged just the pay of their tasks that aren't canceled. For a held task, that's
  the larger of its promised pay and the pay that it would come back at. No balance goes below zero.

### Proved of making a pack

These hold for `POST /packs` alone (src/packs.stet).

- A pack's bytes, counted as above, are within the free space and the allowance in the phone's
  report. Its data cost is those bytes at the phone's price, or else the operator's, rounded up.
- Its downloads are just the files that its tasks need and the report doesn't list, each once.
- The reply is made from the saved pack's figures and all of its tasks, with their choices. A task
  is listed just as it would be if it weren't a check.
- Only waiting tasks are chosen, and none twice.
- If a task that the worker may take would fit and pay by itself, a pack is found that leaves them
  at least as much. This supposes that nothing changes during the search, that no stored task names
  a file twice, and that files with the same hash have the same size.

A pack that takes several tasks to meet the margin can be missed, even within one job. That no job
is hidden by others is only tested, by trying drawn jobs alone and together. So is that a pack goes
over its limit only when none is found within it, and then has no task to spare.

### Proved of answers, changes of pay and earnings

**`POST /answers`** (src/answers.stet). For each task that the worker holds, the first answer in a
fragment that isn't blank, too long or outside the task's choices is saved and paid in full,
whatever its other answers are. That holds for a wrong answer to a check, and for a worker who's
barred. No other answer is paid. Reading the fragment is only tested. One that's malformed, or has
over 1,000 answers or 3 MB, is refused whole.

**Repricing a job's tasks** (src/job_changes.stet). Every waiting one gets the new pay, and every
held one is set to come back at it. No other task changes, and none changes its stage. That
`POST /jobs/:id/pay` takes this step, with the job and the pay that were sent, is only tested. So is
when it refuses.

**`GET /earnings` and `GET /packs`** (src/earnings.stet). Each figure comes from the caller's own
account, one of their packs, or a running total for them or that pack. The totals are the worker's
data costs, and each pack's answers and earnings. That they're right, and that they and a page's
cursor give nothing else away, is only tested.

### Checked on every call

These aren't proved, but a request that would break one fails and saves nothing.

- A pack's tasks are still waiting as they're handed out.
- The tasks found for a job that's being canceled, repriced or having its checks dropped are its
  own.
- A check expects one of its choices.
- A file is replaced only by one with the same hash and size.
- Only a held task has a change of pay still to come.
- No task has a second copy.

### Only tested

These are tested, but not proved.

- **Requests.** Tests cover reading the settings, the JSON of requests and replies, and the balance
  that's shown. They also cover the limits on reports, fragments and changes of pay.
- **Packs.** Tests cover which tasks are favored, sizing from a worker's history, and that 1,000
  bytes is enough for the headers. They show that holds do expire, and that an upload that takes
  nearly all of the grace is paid.
- **Jobs.** Tests cover a job's progress, the order of its refusals, and that one within the quota
  is accepted.
- **Checks.** Tests cover which tasks are suspect, and what a redo copies. They show that a barred
  worker's pack is the one that she'd get without the hidden tasks, and that nothing else that a
  worker is sent gives a check away.
- **Files.** Tests cover resuming a download, repairing a damaged file, and the quota of files.
- **The operator.** Tests cover replacing the operator or their password.
- **Failures.** Tests cover crashes, power cuts, full memory, a full disk, retries and races. They
  show that no route's repeats go on using memory.
- **Privacy.** Who may see what is tested route by route, and by playing a scene with and without a
  secret and comparing all that outsiders are sent. Those scenes cover `GET /earnings`, which the
  access test reports as not tested.

Some tests draw their input at random. Drawn queues go through the search and the planner together.
Drawn actions compare the server with a plain list of tasks, and with plain models of bars,
operators, damaged files and the quota of files.

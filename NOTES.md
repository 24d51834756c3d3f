# Notes

## Rules that must always hold
1. A pack never makes me download more than the free space or the allowance that my phone stated.
   A file that several tasks share counts once, and one that I already have doesn't count.
2. I'm never offered a pack that pays less than its data costs me plus the required margin.
3. Work that I return before its deadline is paid, and only once, however often my phone sends it,
   however often another member repeats a request, and even if its requester bars me.
4. A task in my pack is mine alone, at the pay that I was promised, whatever its requester does.
   That lasts until five minutes after its deadline, and for a full hour after the service starts.
5. I hold only tasks that my pack lists, one pack at a time. I'm never given a task of my own, or
   one whose requester bars me.
6. I'm never told that there's no work while a task that I may take would fit and pay by itself, or
   while a job that I may take would give me a pack if it were the only one waiting.
7. Nothing that I'm sent as a worker depends on which tasks are checks or what they expect, except
   that a bar keeps work out of my new packs.
8. The money for a task is set aside before it's offered, and nobody spends more than they have.
9. Only I can change the pay of my job. That makes no money and loses none, so my balance moves by
   just the change in what's set aside for my tasks.
10. No job that I post takes me past my quota of unanswered tasks.
11. Each of my tasks is redone once at most, however often I ask.
12. Nobody else sees my packs, my jobs or their answers. My files go only to workers on my tasks.
13. Once my upload gets 201, the service has a whole copy of that file.
14. Only the current operator can record a transfer, and a password that's been replaced gives no
    access.

## Other rules

### Packs
- The phone's report is trusted, so it should list only files that the phone holds whole. Neither
  the report nor the answers count toward its allowance or its data cost.
- A megabyte is 1,000,000 bytes.
- A pack's whole data cost counts against its worker's earnings as soon as it's given. It's an
  estimate, and is never taken from their balance.
- A pack can't be handed back early. Its worker gets another once it's finished or has expired.
- Of tasks that are equally good, the oldest goes first.
- A pack that's over its worker's limit comes from the mix of jobs if it can, and otherwise from the
  oldest job that has one.
- A worker also gets `try_again` if their limit changed, a bar on them was lifted, or the tasks that
  were found had their pay cut too far, while their pack was being looked for.
- A worker may know when a task was posted, since its id shows that.

### Answers
- Work counts as returned when it reaches the service, so an upload that outlasts its hold isn't
  paid, even if nobody else has taken the task.
- The first hour begins once the data is loaded, and every start begins another.
- A requester can't refuse an answer, and isn't told who gave it.
- Half an emoji in an answer is saved as the replacement character, U+FFFD.

### Jobs and their pay
- A task that suits no phone waits, with its pay set aside, until its job is canceled.
- A deposit counts for good, even once it's spent or paid out. So does a canceled task, toward the
  quota, and only a higher `TASK_QUOTA` makes up for it.
- A task that names a file twice needs it once.
- A held task shows the pay that its worker will get, and a canceled one the pay that it last had.
- A bad `pay_kobo` gets 400 before the job is looked for. A canceled job gets `job_canceled` even
  for the pay that it has, and whatever the balance.
- Any well-formed request for a pack or a change of pay counts toward its 30 a minute, even if it's
  refused, unless that's with 429. A restart clears the counts.

### Checks and redos
- Choices are compared byte for byte, so "Yes" and "yes" are two. A null `choices` or `expected` is
  the same as none, and replies leave out those and `redone_as` where there's none.
- A task that has been redone is still `suspect` while its worker is barred, and keeps its
  `redone_as` if the bar is lifted.
- A copy may go to the worker who answered its original, once she's no longer barred. It can be
  redone in its turn, from its own job.
- A dropped check still shows its `expected`, and counts as right or wrong in its job, even if it's
  answered later. Dropping may start a bar, since right answers go too.
- Copies that were made before a `drop-checks` are their own job's checks, and count until that
  job's are dropped too.

### Files
- If several of a pack's requesters have the same file, its worker gets the copy of the one whose
  task comes first in the pack, unless one of them, or she herself, has uploaded it again.
- Once a file has been uploaded again, a `Range` is served whichever of the service's tags is in
  `If-Range`, or with none.

### The operator
- A former operator keeps their password and sessions, and their name can't be the operator's again.
- An empty `OPERATOR_NAME` is the same as none, and a missing password isn't an allowed one.
- The service doesn't start if it can't save its operator, or has no memory to hash the password.
- If the disk fills, fragments of a few short answers are still saved while a small reserve lasts,
  and deadlines aren't put off. Logins share that reserve and get no further limit, since a worker
  may have to log in to return her work. About 1,200 of them use it up.

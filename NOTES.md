# Notes

## Open questions
None.

## Rules that must always hold
1. A pack never makes me download more than the free space or the allowance that my phone stated.
   A file that several tasks share counts once, and one that I already have doesn't count.
2. I'm never offered a pack that pays less than its data costs me plus the required margin.
3. Work that I return before its deadline is paid, and only once, however often my phone sends it.
4. A task in my pack is mine alone until five minutes after its deadline, whatever its requester
   does. I hold only tasks that my pack lists, one pack at a time, and never a task of my own.
5. The money for a task is set aside before it's offered, and nobody spends more than they have.
6. Nobody else sees my packs, my jobs or their answers. My files go only to workers on my tasks.
7. I'm never told that there's no work while a task that I may take would fit and pay by itself.
8. After the service starts, I have a full hour to return the work that I still hold, and each task
   is paid only once.
9. No job that I post takes me past my quota of unanswered tasks.
10. I'm never told that there's no work while one job alone would give me a pack.

## Other rules
- The required margin is an amount for each pack, and not a percentage.
- The price of data is the one that the phone reports, or else the operator's default.
- The phone's report and its answers count toward neither its allowance nor its data cost.
- A requester can't refuse an answer, even a bad one.
- To be paid is to have one's balance go up. Real money moves outside the service, and the operator
  records each deposit and payout.
- If the disk fills, only fragments of a few short answers are saved, while a small reserve lasts.
  Deadlines aren't put off, so the operator has to watch the disk.
- Anyone may join and take packs, without the operator's approval.
- A worker may know when a task was posted, since its id shows that.
- A job "would give a pack" if the service would find one with only that job waiting. That search is
  greedy too, so it can miss a pack in a job whose tasks share files unevenly.
- A megabyte is 1,000,000 bytes, and a pack's data cost is rounded up to a whole kobo.
- A pack's whole data cost counts against its worker's earnings as soon as it's given. It's an
  estimate, and is never taken from their balance.
- The phone's report is trusted. It should list only files that it holds whole.
- Work counts as returned when it reaches the service, so an upload that outlasts its hold isn't
  paid, even if nobody else has taken the task.
- The first hour begins once the data is loaded, and every start begins another.
- A pack can't be handed back early. Its worker gets another once it's finished or has expired.
- Of tasks that are equally good, the oldest goes first.
- A pack that's over its worker's limit has no task that it could meet the margin without. It comes
  from the mix of jobs if it can, and otherwise from the oldest job that has one.
- A worker also gets `try_again` if their limit changed while their pack was being looked for.
- A task gets one answer, and the first one stands. Requesters aren't told who gave it.
- Half an emoji in an answer is saved as the replacement character, U+FFFD.
- `POST /answers` ignores an `Idempotency-Key`, so a repeat gets `already_paid`.
- A task that suits no phone waits, with its pay set aside, until its job is canceled.
- A deposit counts for good, even once it's spent or paid out. So does a canceled task, toward the
  quota, and only a higher `TASK_QUOTA` makes up for it.
- A task that names a file twice needs it once.
- Accounts, files, jobs and answers are never deleted.

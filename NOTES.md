# Notes

## Open questions
SPEC.md is silent on these. Each says what the service does until the owner decides.

- **Is the required margin an amount or a percentage?** It's an amount for each pack, which the
  operator sets.
- **Whose price of data counts?** The one that the phone reports, or else the operator's default.
- **Do uploads count as data?** No. The spec speaks of downloads, so the phone's report and its
  answers count toward neither the allowance nor the cost.
- **May a requester refuse a bad answer?** No, since work that's on time is "always paid". Anyone
  can join, so nothing yet stops someone from being paid for nonsense.
- **What does "paid" mean?** The worker's balance goes up. Real money moves outside the service, and
  the operator records each deposit and payout.
- **What if the disk fills?** Only fragments of a few short answers are saved, while a small reserve
  lasts, so work can go unpaid. The operator has to watch the disk, or deadlines could be put off.
- **May anyone join?** Yes, and each new account may hold five tasks for a day, and have the whole
  queue searched 30 times a minute. With 100,000 tasks waiting, 25 accounts can keep others from
  getting packs. The operator could approve workers instead.
- **May a worker know when a task was posted?** Yes, since its id shows that.

## Rules that must always hold
1. A pack never makes me download more than the free space or the allowance that my phone stated.
   A file that several tasks share counts once, and one that I already have doesn't count.
2. I'm never offered a pack that pays less than its data costs me plus the required margin.
3. Work that I return before its deadline is paid, and only once, however often my phone sends it.
4. A task in my pack is mine alone until five minutes after its deadline, whatever its requester
   does. I hold only tasks that my pack lists, one pack at a time, and never a task of my own.
5. The money for a task is set aside before it's offered, and nobody spends more than they have.
6. Nobody else sees my packs, my jobs or their answers. My files go only to workers on my tasks.
7. I'm never told that there's no work while a task that I may take would fit and pay by itself.
8. After the service starts, I have a full hour to return the work that I still hold, and each task
   is paid only once.
9. No job that I post takes me past my quota of unanswered tasks.
10. I'm never told that there's no work while one job alone would give me a pack.

## Other rules
- A megabyte is 1,000,000 bytes, and a pack's data cost is rounded up to a whole kobo.
- A pack's whole data cost counts against its worker's earnings as soon as it's given. It's an
  estimate, and is never taken from their balance.
- The phone's report is trusted. It should list only files that it holds whole.
- Work counts as returned when it reaches the service, so an upload that outlasts its hold isn't
  paid, even if nobody else has taken the task.
- The first hour begins once the data is loaded, and every start begins another.
- A pack can't be handed back early. Its worker gets another once it's finished or has expired.
- Of tasks that are equally good, the oldest goes first.
- A pack that's over its worker's limit has no task that it could meet the margin without. It comes
  from the mix of jobs if it can, and otherwise from the oldest job that has one.
- A worker also gets `try_again` if their limit changed while their pack was being looked for.
- A task gets one answer, and the first one stands. Requesters aren't told who gave it.
- Half an emoji in an answer is saved as the replacement character, U+FFFD.
- `POST /answers` ignores an `Idempotency-Key`, so a repeat gets `already_paid`.
- A task that suits no phone waits, with its pay set aside, until its job is canceled.
- A deposit counts for good, even once it's spent or paid out. So does a canceled task, toward the
  quota, and only a higher `TASK_QUOTA` makes up for it.
- A task that names a file twice needs it once.
- Accounts, files, jobs and answers are never deleted.

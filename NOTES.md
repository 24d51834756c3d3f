# Notes

## Open questions
- Should logins be limited while the disk is full? They share the small reserve that's then left for
  answers, and about 1,200 of them use it up (rule 3). For now they aren't, since a worker may have
  to log in to return her work, and a full disk is the operator's to watch.

## Rules that must always hold
1. A pack never makes me download more than the free space or the allowance that my phone stated.
   A file that several tasks share counts once, and one that I already have doesn't count.
2. I'm never offered a pack that pays less than its data costs me plus the required margin.
3. Work that I return before its deadline is paid, and only once, however often my phone sends it,
   and however often another member repeats a request.
4. A task in my pack is mine alone until five minutes after its deadline, whatever its requester
   does. I hold only tasks that my pack lists, one pack at a time, and never a task of my own.
5. The money for a task is set aside before it's offered, and nobody spends more than they have.
6. Nobody else sees my packs, my jobs or their answers. My files go only to workers on my tasks.
7. I'm never told that there's no work while a task that I may take would fit and pay by itself.
   I may not take those of a requester who bars me.
8. After the service starts, I have a full hour to return the work that I still hold, and each task
   is paid only once.
9. No job that I post takes me past my quota of unanswered tasks.
10. I'm never told that there's no work while one job alone would give me a pack, unless its
    requester bars me.
11. Nothing that I'm sent as a worker depends on which tasks are checks or what they expect, except
    that a bar keeps work out of my new packs.
12. While a requester bars me, I'm given none of their tasks, but the work that I already hold is
    still paid.
13. Each of my tasks is redone once at most, however often I ask.
14. Changing a job's pay makes no money and loses none. My balance moves by just the change in
    what's set aside for my tasks.
15. Only I can change the pay of my job.
16. A task in my pack pays what it did when I was given it, whatever its requester does.
17. Only the current operator can record a transfer, and a password that's been replaced gives no
    access.
18. Once my upload gets 201, the service has a whole copy of that file.

## Other rules
- The required margin is an amount for each pack, and not a percentage.
- The price of data is the one that the phone reports, or else the operator's default.
- The phone's report and its answers count toward neither its allowance nor its data cost.
- A requester can't refuse an answer, even a wrong one. Text that isn't one of its task's choices
  isn't an answer.
- To be paid is to have one's balance go up. Real money moves outside the service, and the operator
  records each deposit and payout.
- A former operator is an ordinary member, with the same password and sessions. So their name can't
  be the operator's again.
- An empty `OPERATOR_NAME` is the same as none, and a missing password isn't an allowed one.
- The service doesn't start if it can't save its operator, or has no memory to hash the password.
- If the disk fills, only fragments of a few short answers are saved, while a small reserve lasts.
  Deadlines aren't put off, so the operator has to watch the disk.
- Anyone may join and take packs, without the operator's approval.
- A worker may know when a task was posted, since its id shows that.
- A job "would give a pack" if the service would find one with only that job waiting. That search is
  greedy too, so it can miss a pack in a job whose tasks share files unevenly.
- A megabyte is 1,000,000 bytes, and a pack's data cost is rounded up to a whole kobo.
- A pack's whole data cost counts against its worker's earnings as soon as it's given. It's an
  estimate, and is never taken from their balance.
- The phone's report is trusted. It should list only files that it holds whole.
- Work counts as returned when it reaches the service, so an upload that outlasts its hold isn't
  paid, even if nobody else has taken the task.
- The first hour begins once the data is loaded, and every start begins another.
- A pack can't be handed back early. Its worker gets another once it's finished or has expired.
- Of tasks that are equally good, the oldest goes first.
- A pack that's over its worker's limit has no task that it could meet the margin without. It comes
  from the mix of jobs if it can, and otherwise from the oldest job that has one.
- A worker also gets `try_again` if their limit changed, a bar on them was lifted, or the tasks that
  were found had their pay cut too far, while their pack was being looked for.
- A task gets one answer, and the first one stands. Requesters aren't told who gave it.
- Half an emoji in an answer is saved as the replacement character, U+FFFD.
- A task that suits no phone waits, with its pay set aside, until its job is canceled.
- A deposit counts for good, even once it's spent or paid out. So does a canceled task, toward the
  quota, and only a higher `TASK_QUOTA` makes up for it.
- If several of a pack's requesters have the same file, its worker gets the first one's copy, unless
  one of them, or she herself, has uploaded it again.
- Once a file has been uploaded again, a `Range` is served whichever of the service's tags is in
  `If-Range`, or with none.
- A task that names a file twice needs it once.
- Choices are compared byte for byte, so "Yes" and "yes" are two. A null `choices` or `expected` is
  the same as none, and replies leave out those and `redone_as` where there's none.
- A task that has been redone is still `suspect` while its worker is barred, and keeps its
  `redone_as` if the bar is lifted.
- A copy may go to the worker who answered its original, once she's no longer barred. It can be
  redone in its turn, from its own job.
- A dropped check still shows its `expected`, and counts as right or wrong in its job, even if it's
  answered later. Dropping can't be undone, and may start a bar, since right answers go too.
- Copies that were made before a `drop-checks` are their own job's checks, and count until that
  job's are dropped too.
- A held task shows the pay that its worker will get, and a canceled one the pay that it last had.
- A bad `pay_kobo` gets 400 before the job is looked for. A canceled job gets `job_canceled` even
  for the pay that it has, and whatever the balance.
- Any well-formed request for a pack or a change of pay counts toward its 30 a minute, even if it's
  refused, unless that's with 429. A restart clears the counts.
- Accounts, files, jobs and answers are never deleted.

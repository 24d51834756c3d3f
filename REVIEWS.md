# Reviews

## 2027-01-08, at c52286a

One bug was found. Nothing was wrong in the money for a change of pay.

### Bug: one requester can use up the memory that's kept for answers, and work then goes unpaid

**Input.** Start the built server with `STET_MEMORY=128M`, and otherwise the default settings.
1. A shop with plenty of money posts tasks at 2,500 kobo. Twenty workers each finish six packs, and
   then take one of 200 tasks. So 4,000 tasks are held, with a day to go.
2. Another member deposits 1 kobo, and posts one task at 1 kobo. The job has a title of 200 bytes,
   and eight choices of 40 bytes.
3. That member repeats `POST /jobs/:id/pay` with `{"pay_kobo":1}`, each time with a new
   `Idempotency-Key`, until it gets 507. That took about 60,500 requests, and 17 s on eight
   connections.
4. Each worker sends her 200 answers, of 2,000 bytes each, and then again five at a time.

**The right answer.** All 4,000 are paid. SPEC.md says that work returned before its deadline is
always paid, and README.md that each held task keeps 6 KB of memory free for its answer. The ticket
says that a repeated change of pay changes nothing more.

**What it did.** Fourteen of the twenty fragments got 507 `memory`. Sent five at a time, 995 answers
were still refused, which is 2,487,500 kobo of work. The same number were refused after a restart
with the same settings. Other members' new jobs and packs got 507 too, before and after the restart,
though the member had only one task toward the quota.

`POST /jobs/:id/cancel` and `POST /jobs/:id/drop-checks` do the same in step 3. Without the keys,
99,200 repeats did no harm. With answers of 3 or 200 bytes, all were paid, but jobs and packs still
got 507. Answers were also refused when ordinary jobs had first filled the memory, after about
42,000 repeats.

### For the owner to decide

Each of these was seen. README.md or NOTES.md allows or names all but the last.
- **Strangers can tie up a job and its money.** In half a second, 43 new accounts took 989 of a
  job's 1,000 tasks at 90 kobo, and a real worker got `no_pack`. They may hold them for a day. A cut
  to 1 kobo returned only 979 of the shop's 90,000. Should a worker need approval?
- **A rise needs money for held tasks, which may never be paid it.** A shop with nothing to spare,
  and all five of a job's tasks held at 2,500, gets 402 for 2,501. A cut to 1,000 returns nothing
  yet, though the ticket says that the money follows at once. This is NOTES.md's open question.
- **A barred worker can join again.** Her new account was given the five copies from a `redo`, got
  them wrong again, and was paid another 12,500.
- **A pack can be missed within a single job.** Four tasks at 1,001 kobo need the files AB, AC, BD
  and BD, of 10,000 bytes each. A phone with 25,000 bytes gets `no_pack`, though the last two fit
  and pay. The search missed 24 of 146 drawn jobs of this kind that held a pack.
- **A full disk refuses work that's on time.** On a simulated one, a fragment of five long answers
  got 507, and smaller ones were saved. Deadlines aren't put off.
- **A requester can use gigabytes of disk for nothing.** Switching the largest job between 1 and 2
  kobo wrote 4 MB each time. The data folder grew from 6 MB to 5.8 GB in under a minute, before it
  shrank again. That could fill a small disk. Should changes of pay have a rate limit?

### What else was tried, and held
- 15,000 drawn actions on the built server, against a separate model of balances, pay, bytes, the
  quota, bars, redos, cancels and dropped checks, with 300 kills and restarts among them.
- 24 workers racing with 20,000 changes of pay and a kill. Each was paid just what her packs said,
  and the money added up. Answers took 0.1 s while 600 callers repriced the largest job.
- A rise, an answer, a cut, an outage and then the end of the hold, with and without a cancel. This
  was in a scene, with a simulated clock.
- Odd numbers, text, ids and cursors, strangers' requests, reused keys, and ties among 3,000 tasks.
- An empty file, the order of a task's 16 files, the real bytes of a pack and its downloads, and
  resuming a file of 100 MB after a restart.
- 100,000 waiting tasks, with 60 strangers searching. Packs took 0.5 to 3.4 s, and answers 0.01 s.
- Repeating a pack's key gave the same reply up to 700 KB. At 1.5 MB it gave 409 `already_done`, and
  the pack was still in `GET /packs`.

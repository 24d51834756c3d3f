# Reviews

## 2027-01-08, at c52286a

One bug was found. Nothing was wrong in the money for a change of pay.

### Bug: one requester can use up the memory that's kept for answers, and work then goes unpaid

**Input.** Start the built server with `STET_MEMORY=128M`, and otherwise the default settings.
1. A shop with plenty of money posts tasks at 2,500 kobo. Twenty workers each finish six packs, and
   then take one of 200 tasks. So 4,000 tasks are held, with a day to go.
2. Another member deposits 1 kobo, and posts one task at 1 kobo. The job has a title of 200 bytes,
   and eight choices of 40 bytes.
3. That member repeats `POST /jobs/:id/pay` with `{"pay_kobo":1}`, each time with a new
   `Idempotency-Key`, until it gets 507. That took about 60,500 requests, and 17 s on eight
   connections.
4. Each worker sends her 200 answers, of 2,000 bytes each, and then again five at a time.

**The right answer.** All 4,000 are paid. SPEC.md says that work returned before its deadline is
always paid, and README.md that each held task keeps 6 KB of memory free for its answer. The ticket
says that a repeated change of pay changes nothing more.

**What it did.** Fourteen of the twenty fragments got 507 `memory`. Sent five at a time, 995 answers
were still refused, which is 2,487,500 kobo of work. The same number were refused after a restart
with the same settings. Other members' new jobs and packs got 507 too, before and after the restart,
though the member had only one task toward the quota.

`POST /jobs/:id/cancel` and `POST /jobs/:id/drop-checks` do the same in step 3. Without the keys,
99,200 repeats did no harm. With answers of 3 or 200 bytes, all were paid, but jobs and packs still
got 507. Answers were also refused when ordinary jobs had first filled the memory, after about
42,000 repeats.

### For the owner to decide

Each of these was seen. README.md or NOTES.md allows or names all but the last.
- **Strangers can tie up a job and its money.** In half a second, 43 new accounts took 989 of a
  job's 1,000 tasks at 90 kobo, and a real worker got `no_pack`. They may hold them for a day. A cut
  to 1 kobo returned only 979 of the shop's 90,000. Should a worker need approval?
- **A rise needs money for held tasks, which may never be paid it.** A shop with nothing to spare,
  and all five of a job's tasks held at 2,500, gets 402 for 2,501. A cut to 1,000 returns nothing
  yet, though the ticket says that the money follows at once. This is NOTES.md's open question.
- **A barred worker can join again.** Her new account was given the five copies from a `redo`, got
  them wrong again, and was paid another 12,500.
- **A pack can be missed within a single job.** Four tasks at 1,001 kobo need the files AB, AC, BD
  and BD, of 10,000 bytes each. A phone with 25,000 bytes gets `no_pack`, though the last two fit
  and pay. The search missed 24 of 146 drawn jobs of this kind that held a pack.
- **A full disk refuses work that's on time.** On a simulated one, a fragment of five long answers
  got 507, and smaller ones were saved. Deadlines aren't put off.
- **A requester can use gigabytes of disk for nothing.** Switching the largest job between 1 and 2
  kobo wrote 4 MB each time. The data folder grew from 6 MB to 5.8 GB in under a minute, before it
  shrank again. That could fill a small disk. Should changes of pay have a rate limit?

### What else was tried, and held
- 15,000 drawn actions on the built server, against a separate model of balances, pay, bytes, the
  quota, bars, redos, cancels and dropped checks, with 300 kills and restarts among them.
- 24 workers racing with 20,000 changes of pay and a kill. Each was paid just what her packs said,
  and the money added up. Answers took 0.1 s while 600 callers repriced the largest job.
- A rise, an answer, a cut, an outage and then the end of the hold, with and without a cancel. This
  was in a scene, with a simulated clock.
- Odd numbers, text, ids and cursors, strangers' requests, reused keys, and ties among 3,000 tasks.
- An empty file, the order of a task's 16 files, the real bytes of a pack and its downloads, and
  resuming a file of 100 MB after a restart.
- 100,000 waiting tasks, with 60 strangers searching. Packs took 0.5 to 3.4 s, and answers 0.01 s.
- Repeating a pack's key gave the same reply up to 700 KB. At 1.5 MB it gave 409 `already_done`, and
  the pack was still in `GET /packs`.

## 2027-01-08, at 7904523

This looked where the review above didn't, and found one bug. The code hasn't changed since that
review, so its bug and its questions are still open.

### Bug: uploading a damaged or lost file again gets 201, but the good copy isn't kept

**Input.** Use the built server, with the default settings.
1. A shop with a deposit uploads a file of 300,000 bytes.
2. Stop the server. Cut that file in `data/blobs/` to 1,000 bytes, or delete it, as a bad disk or an
   unfinished copy of the folder might. Start the server. `GET /files/:sha256` now gets 503.
3. The shop uploads the same 300,000 bytes again, and posts five tasks at 2,500 kobo that need them.
4. Amina asks for a pack, and then for the file.

**The right answer.** She gets the file. README.md says that `POST /files` stores the body, and the
service has just been sent every byte of it. If it can't keep them, the upload shouldn't get 201.

**What it did.** The upload got 201, with the right hash and size, but the good copy wasn't kept.
The job got 201, and Amina was given its five tasks. Her download got 503, and her next request for
a pack got `pack_open`. So she holds a pack for a day without its file, and her `net_kobo` is -16.
A restart and a third upload changed nothing, and no route removes the bad copy. Four changed bytes
do the same, as does damage while the server runs. The log does say that the file is damaged or
missing, when it's asked for.

### For the owner to decide

Each of these was seen.
- **Two accounts can fill the memory for nothing, within the quota.** They deposited 2,201 kobo
  between them, and took turns to post a job and answer the other's, with the longest prompts and
  answers. Answered tasks leave the quota, and the pay funds the next job. With `STET_MEMORY=256M`,
  42,250 tasks in four minutes left others' packs and uploads refused with 507. The two still had
  all of their money. A restart made some room, but the tasks stay for good. Should stored answers
  have a quota too?
- **The operator's password can't be changed, and an operator can't be removed.** After a restart
  with a new `OPERATOR_PASSWORD`, the new one got 401 and the old one still worked. A new
  `OPERATOR_NAME` added a second operator, and the first could still record a deposit of
  1,000,000,000 kobo. So a password that leaks can't be shut out. README.md doesn't say so.
- **A requester's 1 GiB is for life.** After 4,294 photos of 250,000 bytes, the next got 403
  `over_quota`. Files are never deleted, even once their tasks are done, and no setting raises the
  limit, so a regular customer would need a new account. There's also a limit of 100,000 files,
  which README.md doesn't give. Past it, an upload got 507 `too_many_files`.

### What else was tried, and held
- The end of 24,000 holds on the built server, by the real clock, with `PACK_HOURS=1`, after a kill
  and among rises, cuts and cancels. Answers from 120 workers were paid up to 10 ms before the grace
  ended, and not from 50 ms after. Every balance added up, and the rest came back or was refunded.
- Data that was saved by the first version (c5ed40e), with open packs and a canceled job. It read
  the same, counted toward the quota, and could be repriced and answered.
- A journal that was cut short, changed, emptied or removed, and a second server on the same data.
  Each was refused at the start. A data folder behind a link worked.
- Racing for the last of the memory, with 64 callers posting jobs or 100 asking for packs, and
  76,000 keyed logouts. Every held task was still paid. With 16 or more callers posting 1 MB jobs at
  `STET_MEMORY=128M`, most tries got 500 or 503. A run with 200 callers didn't finish in 200 s.
- Packs taken until the memory refused one, with the largest tasks and answers. All were paid.
- Uploads that were cut short, chunked, compressed, in a form, repeated or under a reused key.
- Choices and checks with NUL, U+FFFF, emoji and stray spaces, and fragments with a task id of
  100,000 bytes or an answer nested 5,000 deep.
- 550 drawn mixes of jobs with catalogs and photos, against a search of every set of five tasks or
  fewer. No pack was missed, and 411 of 415 were the best. The worst left 98% as much.
- 50,000 of the largest tasks, with about 14,000 stored files on the phone. A pack or a refusal took
  0.5 to 1.1 s. With twelve workers at once, packs took up to 2.8 s, and answers up to 1.6 s.

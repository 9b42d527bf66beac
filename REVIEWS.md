# Reviews

## 2027-01-07, of 6a2c10c
Two bugs were found, both on a board whose memory is full. Neither loses data or gives a wrong timeline.

Below, to **fill the board** is to put jobs `j0`, `j1` and so on until one gets 507. Each has 200 windows, and job `n` has its window `i` on the component `c{n/40}-{i%20}`. That takes about 1,800 jobs at `STET_MEMORY=128M`, 4,000 at `256M` and 17,600 at `1G`.

### Bug 1. On a full board, open pages shut out other routes, even the admin's login
**Input.** Post 10,000 notices for `db`, each a minute long and a minute apart. Fill the board, and see that the routes below answer 200. Then, with no key, open idle `/events` streams, 50 from each loopback address. The counts below are within the 3 for each MiB that NOTES.md allows, and every stream gets 200.

**Right answer.** Those routes still answer 200. Rule 10 says "However many status pages are open, every route but `/events` still answers."

**What it did.** Each of these failed three times out of three, and again 45 seconds later, with no other caller:

| `STET_MEMORY` | Streams | What failed |
|-|-|-|
| `128M` | 380 | `GET /components/db/timeline` and `GET /components/db/notices` got 503 |
| `256M` | 760 | `POST /login` with the right password, and `GET /components/db/notices`, got 503 |
| `1G` | 3,000 | `POST /login` got 507, and so did a clearing with an `Idempotency-Key` and nothing to withdraw |

`/readyz` stayed 200. Logins and the timeline came back once the streams were closed. So a stranger, or an ordinary crowd, can keep readers from a timeline, and keep the admin from logging in to revoke a key. README.md warns only that a large clearing may fail then.

### Bug 2. On a full board, a timeline with many reasons can't be read
**Input.** At `STET_MEMORY=128M`, put 50 jobs titled "Quarterly kernel patching of the primary database hosts", each with 200 one-minute windows on `db` that don't touch. `GET /components/db/timeline` gets 200, with 2.6 MB. Fill the board, and ask again, with no pages open and no other caller.

**Right answer.** The same timeline. The board accepted those jobs, and they're within every limit. NOTES.md says that a full board refuses posts and growing jobs, and nothing of reads. By rule 6, a page is never left with an old timeline, but here it can't get the new one.

**What it did.** It answered 503 to all of 20 tries over a minute, while `/readyz` said 200. So that component's outages can't be seen. With titles of 200 letters it does the same at `256M`, and with titles of 200 emoji at `1G`. That largest timeline began to fail while the board was still taking jobs: at `128M`, after 1,200 of the 1,546 that fitted.

### For the owner to decide
README.md or NOTES.md names the first three of these gaps, but each could hurt a user.
- **A clearing leaves jobs' past notices,** though the ticket says "every notice". With 50 old jobs of 200 windows on `db`, a clearing answers `{"withdrawn":0}`, with no hint of why, and a new outage still gets 409. That's the trouble that the ticket set out to end. It's the open question in NOTES.md.
- **A large clearing can fail on a full board,** though the ticket says that clearing works then. At `128M` with 380 pages open, clearing 10,000 notices got 507, and still did 5 seconds after they had closed. In a second run that ended the same way, clearing just the first 1,000 worked, as README.md advises.
- **Clearing may not let posts in again.** On a full board at `256M`, after 20,000 notices were cleared, posts got 507 for the next 30 seconds, and until 44 jobs had been cancelled too. An outage can't be announced meanwhile.
- **A full board refuses a clearing that has an `Idempotency-Key` and nothing to withdraw,** once it has had enough of them. They got 507 after about 1,000 at `1G`, and 2,900 at `128M`. Clearings with no such key, or with something to withdraw, still worked.

### What else was tried, with no bug found
- 4,000 random posts, withdrawals, clearings, jobs and kills, with the pieces, reasons, list and revisions compared with a separate model after each.
- The edges of times (years 0 and 9999, leap seconds, offsets, nanoseconds, the exact present), names, titles, bodies, paging and the limit on keys.
- The routes with no key, a forged key and the admin's session, a revoked key, another origin, and repeats under an `Idempotency-Key`.
- Eight scripts posting and clearing through 12 kills. None of the 4,140 accepted notices that should have stayed was lost.
- A drain with a stream open and writes arriving, a second board on the same data, and 15 starts with different admin settings.
- Each file that held data cut short, emptied, removed or damaged, in a folder reached through a link. The board refused to start when it was the journal in use, and otherwise still had its latest notices.
- 840,000 notices at `64M`, restarts of full boards, and crowds of streams and slow readers on a board with room.

## 2027-01-07, second review, of 417d9a5
The code is the same as above, so those two bugs stand. This review looked elsewhere, and found three more, of which two are minor. None loses a notice or gives wrong pieces.

### Bug 3. Sending an unchanged job again can fill the board, which then refuses outages even with no notices
**Input.** At `STET_MEMORY=128M`, make 50 keys. Post 10,000 notices for `db`, and put the job `weekly`, with ten one-minute windows on `svc0` to `svc9`. Put that same job again and again, with the keys in turn and a new `Idempotency-Key` each time, until one gets 507. That took 41,817 puts, fewer than 50 scripts would send in a day at one every 100 seconds. Post an outage for another component, and clear `db`. Then withdraw everything, and post again.

**Right answer.** 201 for the posts, and 200 for the clearing. Those puts added no component, job or notice. By NOTES.md it's components and jobs that fill the memory, and posts then get 507 "until notices are withdrawn". The ticket says that clearing works even when the memory is full.

**What it did.**
- The post and a new job got 507, and `GET /components/db/notices` got 503, while `/readyz` said 200.
- The clearing got 507, three times over 20 seconds. No page was open, and the data was all this release's, so neither example in README.md's warning applies.
- A restart changed none of that.
- Clearing 1,000 at a time worked, and so did cancelling the job. `GET /components` was then empty, and 30 seconds later an outage still got 507. There was nothing left to withdraw.

At `256M`, with 100 keys and 88,185 puts, the clearing worked, but the empty board refused the outage too. With a single key at `128M`, it did so after about 38,400 puts, and a restart cured it. On a board at `128M` that's already filled as above, 3,900 such puts from five keys were enough to make the clearing fail.

### Bug 4. After a rollback drops the jobs, a component keeps its revision though its reasons are gone
**Input.** Put a job titled "Core switch upgrade" with one window on `db`, and read `/components` and the timeline. Stop the board. Start the release from before jobs (60cb228), dropping the jobs as README.md and its log say. Stop that, start the present release, and read both again.

**Right answer.** A new revision for `db`. NOTES.md says that a component gets one "just when its notices or reasons change", and by rule 6 an open page is never left with an old title or window.

**What it did.** `db` had the revision 1799343412170001 throughout, while its `reasons` went from that job to `[]`. A page that follows README.md doesn't read the timeline again, so it shows a job that's gone until `db` next changes.

### Bug 5. A short password with combining accents is refused with the wrong status, and without naming the setting
**Input.** Start with an `ADMIN_PASSWORD` of `éàôùéàô`, with each accent as a combining character (NFD), which makes 14 code points. Six Korean syllables in that form do the same.

**Right answer.** Status 2 and a message that names `ADMIN_PASSWORD`, as for the same seven letters precomposed. README.md says that a board that refuses "exits with status 2 before it listens" and "says which setting to mend".

**What it did.** It exited with status 1, saying "the password is too short. It needs at least 8 characters".

### For the owner to decide
- **Strangers can keep the admin from logging in.** NOTES.md gives only the limit for one address. With 40 addresses guessing at the admin's name, the right password from any new address got 429, from about 20 seconds in until the run ended at 100. Behind a declared proxy, an address that had logged in before still worked. With no proxy, 127.0.0.1 didn't. An open session went on working. It's the server library's limit, but it could delay revoking a key.
- **A key may use 100,000 `Idempotency-Key`s in a day,** which no page here says. After that its posts, clearings and cancellations that have one get 429.
- **Bug 1 starts before the board is full.** At `128M`, with 1,615 of the 1,794 jobs that fit and 380 streams, listing 10,000 notices got 503. At 80% full nothing failed, and nor did it at 90% with `256M` or `1G`.
- **A board that can't save still says that it's ready.** With its data folder removed or replaced while it ran, every post got 503, and `/readyz` and `/livez` stayed 200. Reads went on, which may be what's wanted.

### What else was tried, with no bug found
- One data folder taken through five releases, with its key and a repeat carried along, and rollbacks to two of them, with and without jobs.
- The data's files removed, moved, replaced, overwritten or cut short while the board ran, and a limit on file size in place of a full disk, followed by a restart.
- Ten runs of signals, and the default drain under 24 callers with stalled readers and a half-sent body. Readiness failed 20 seconds before the first refusal, the board exited in 29, and the next one had exactly the 6,570 notices that were accepted.
- About 40 changes of admin to odd names and passwords, and 22 starts with other odd settings. None of the starts that those settings stopped changed the admin.
- 3,000 streams through 5,000 posts and a new title, each of which heard of the last change. Up to 300 callers reading a 2.6 MB timeline at once got some 503s, but posts and logins went on.
- Paging through 2,500 of the longest names, with a cursor kept across removals and a restart.
- Repeated JSON fields, deep nesting, odd content types, escaped paths, HEAD, preflights, and invisible characters in titles.

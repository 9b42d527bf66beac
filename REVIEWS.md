# Reviews

## 2027-01-07, of 6a2c10c
Two bugs were found, both on a board whose memory is full. Neither loses data or gives a wrong timeline.

Below, to **fill the board** is to put jobs `j0`, `j1` and so on until one gets 507. Each has 200 windows, and job `n` has its window `i` on the component `c{n/40}-{i%20}`. That takes about 1,800 jobs at `STET_MEMORY=128M`, 4,000 at `256M` and 17,600 at `1G`.

### Bug 1. On a full board, open pages shut out other routes, even the admin's login
**Input.** Post 10,000 notices for `db`, each a minute long and a minute apart. Fill the board, and see that the routes below answer 200. Then, with no key, open idle `/events` streams, 50 from each loopback address. The counts below are within the 3 for each MiB that NOTES.md allows, and every stream gets 200.

**Right answer.** Those routes still answer 200. Rule 10 says "However many status pages are open, every route but `/events` still answers."

**What it did.** Each of these failed three times out of three, and again 45 seconds later, with no other caller:

| `STET_MEMORY` | Streams | What failed |
|-|-|-|
| `128M` | 380 | `GET /components/db/timeline` and `GET /components/db/notices` got 503 |
| `256M` | 760 | `POST /login` with the right password, and `GET /components/db/notices`, got 503 |
| `1G` | 3,000 | `POST /login` got 507, and so did a clearing with an `Idempotency-Key` and nothing to withdraw |

`/readyz` stayed 200. Logins and the timeline came back once the streams were closed. So a stranger, or an ordinary crowd, can keep readers from a timeline, and keep the admin from logging in to revoke a key. README.md warns only that a large clearing may fail then.

### Bug 2. On a full board, a timeline with many reasons can't be read
**Input.** At `STET_MEMORY=128M`, put 50 jobs titled "Quarterly kernel patching of the primary database hosts", each with 200 one-minute windows on `db` that don't touch. `GET /components/db/timeline` gets 200, with 2.6 MB. Fill the board, and ask again, with no pages open and no other caller.

**Right answer.** The same timeline. The board accepted those jobs, and they're within every limit. NOTES.md says that a full board refuses posts and growing jobs, and nothing of reads. By rule 6, a page is never left with an old timeline, but here it can't get the new one.

**What it did.** It answered 503 to all of 20 tries over a minute, while `/readyz` said 200. So that component's outages can't be seen. With titles of 200 letters it does the same at `256M`, and with titles of 200 emoji at `1G`. That largest timeline began to fail while the board was still taking jobs: at `128M`, after 1,200 of the 1,546 that fitted.

### For the owner to decide
README.md or NOTES.md names the first three of these gaps, but each could hurt a user.
- **A clearing leaves jobs' past notices,** though the ticket says "every notice". With 50 old jobs of 200 windows on `db`, a clearing answers `{"withdrawn":0}`, with no hint of why, and a new outage still gets 409. That's the trouble that the ticket set out to end. It's the open question in NOTES.md.
- **A large clearing can fail on a full board,** though the ticket says that clearing works then. At `128M` with 380 pages open, clearing 10,000 notices got 507, and still did 5 seconds after they had closed. In a second run that ended the same way, clearing just the first 1,000 worked, as README.md advises.
- **Clearing may not let posts in again.** On a full board at `256M`, after 20,000 notices were cleared, posts got 507 for the next 30 seconds, and until 44 jobs had been cancelled too. An outage can't be announced meanwhile.
- **A full board refuses a clearing that has an `Idempotency-Key` and nothing to withdraw,** once it has had enough of them. They got 507 after about 1,000 at `1G`, and 2,900 at `128M`. Clearings with no such key, or with something to withdraw, still worked.

### What else was tried, with no bug found
- 4,000 random posts, withdrawals, clearings, jobs and kills, with the pieces, reasons, list and revisions compared with a separate model after each.
- The edges of times (years 0 and 9999, leap seconds, offsets, nanoseconds, the exact present), names, titles, bodies, paging and the limit on keys.
- The routes with no key, a forged key and the admin's session, a revoked key, another origin, and repeats under an `Idempotency-Key`.
- Eight scripts posting and clearing through 12 kills. None of the 4,140 accepted notices that should have stayed was lost.
- A drain with a stream open and writes arriving, a second board on the same data, and 15 starts with different admin settings.
- Each file that held data cut short, emptied, removed or damaged, in a folder reached through a link. The board refused to start when it was the journal in use, and otherwise still had its latest notices.
- 840,000 notices at `64M`, restarts of full boards, and crowds of streams and slow readers on a board with room.

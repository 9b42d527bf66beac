# Notes

## Rules that must always hold
1. A timeline covers exactly the time that its component's notices cover. Its pieces never overlap, and two that touch never have the same impact.
2. Each piece shows the worst impact announced for its time, so an outage is never hidden or made up.
3. A notice that the board accepted is never edited, and stays until someone withdraws it, through any deploy or crash. One request withdraws several only if they belong to one job, or if it clears one component's past notices.
4. Nobody posts or withdraws a notice, or changes a job, without a working API key.
5. A change to a job, or a clearing, takes effect in full or not at all, through any refusal, race or crash. No reply shows part of one.
6. A job's notices are exactly its windows. Changing or cancelling it never adds, removes or alters any other notice.
7. A clearing never changes a timeline from its `before` onward, and never touches another component's notices.
8. The list of components has every component that has notices, and no other.
9. An open status page is never left with an old timeline, title or window. So a component whose notices or reasons have changed never keeps its revision, even if a rollback changed them.
10. When it's told to stop, the board says that it isn't ready before it turns anyone away, and answers everyone in between.
11. However full the board lets itself get, and however many pages are open, every route but `/events` still answers. A lone caller can read any timeline or clear past notices, and the admin can log in. The exception is that a request's headers may take 32 KB. If every connection sends that much to a full board whose room for `Idempotency-Key`s is used up too, the largest timelines get 503. So a board that strangers can reach belongs behind a proxy.
12. Repeating a request that adds nothing never makes the board refuse another script's outage.
13. If the board starts with a name and a password in its settings, those log in. No other admin or password does, and no session that began under one still works.
14. A start that's refused changes nobody's access, and loses no notice.

## Other rules

### Notices and timelines
- A notice or a piece includes its start and not its end, so an empty one is refused.
- Times are RFC 3339 with an offset, in the years 0 to 9999. They're kept to the microsecond, and sent back in UTC.
- A notice with impact `none` is a piece of the timeline. Time that no notice covers isn't.
- A component exists once it has a notice. Until then its timeline is empty, and not a 404.
- A component's or a job's name is 1 to 100 of a-z, 0-9, `-`, `_` and `.`, and starts with a letter or a digit. Any other gets 400 when posting a notice or putting a job, and 404 elsewhere.
- A notice that would take a component past its 10,000 gets 409, even if it's an outage. A job's windows count, and the limit is judged on the result, so a job on a full component can still move.
- A clearing's `before` is read as a notice's times are, and may equal the board's clock. The 400 for one that's later, missing or invalid names it, if the body is a JSON object with no other field.
- A job's body may take 1 MiB, one sent to `/events` a byte, and any other 64 KiB. A larger one gets 413.

### Jobs
- A job's title is 1 to 200 code points, and is kept as it was sent. It isn't just Unicode's white space and zero-width spaces, and has no control character (U+0000 to U+001F, or U+007F to U+009F).
- A job has at least one window. Its windows may overlap, repeat or share a component. A 400 counts them from 0, as in `windows[1].end`.
- When a job is replaced, a window with the same component, instants and impact keeps its notice, with its id and its place in the component's list. Of identical windows, the earliest keep theirs. The job's other notices are withdrawn, and the new ones are posted in the order sent.
- Withdrawing a job's notice by itself gets 409, naming the job.
- A timeline has a reason even for a window that a worse impact hides. Reasons are ordered by start, then job name, then end, then mildest impact first.

### Status pages
- A component gets a new revision only when its notices or reasons change, or after a rollback. So sending a job again changes none, even with its windows in another order, and nor does a restart.
- Revisions aren't consecutive, and can go back when a backup is restored. Those given out after a restore are still new, as long as the machine's clock hasn't been set back.
- `/events` may send one event for several changes, or one for a notice that left its timeline as it was.
- One address may have 100 event streams open. Past the whole board's limit, a new stream waits up to 30 seconds and gets 503, or replaces one from the address that has the most. They all end when the drain does.

### Memory and the disk
- Only memory limits the number of components and jobs.
- On a full board, a job counts as taking more room if it has more windows, or one that's moved to a component that had no notices.
- Where a component's reasons are already past their limit, a job is only refused if it makes them larger.
- Room that's freed may not show until more is, and that goes for the room of closed pages and expired `Idempotency-Key`s too. So on a board that's over nine tenths full, a crowd of pages can leave it counting as full.
- A board that can't save still reports ready: changes are refused, while reads go on and `/readyz` and `/livez` answer 200.

### Retries
- An `Idempotency-Key` belongs to the API key that sent it, so a retry with another API key posts the notice again.
- A repeat gets the first reply even if its notice has since been withdrawn, or its job changed.
- The 429 for an `Idempotency-Key` that there's no room for has the code `too_many`, and says to retry in an hour. For that room, a job that's sent again with its windows in another order counts as changing nothing.

### API keys and the admin
- Any API key may post or withdraw any component's notices, and use any job.
- API keys don't expire. The team may have 1,000, and one more gets 409.
- A request whose API key is revoked while its body is still arriving gets 503 or 401, and its retry gets 401.
- There's one admin, whose session can't post notices. Ten minutes after logging in, they have to send `password` to make an API key. They may have 20 sessions, and one more ends the least recently used.
- After five wrong passwords in a row from one address, its logins get 429 until the time in `Retry-After`, even with the right password.
- Guesses from many addresses can delay the admin's login: the right password may get 429 too, from an address that never guessed. An open session goes on working.
- A former admin's login with their last password gets 403, where any other wrong login gets 401.
- An admin's name is 1 to 64 bytes, with no slash or invisible character. Case and the spaces around it don't count, in `ADMIN_NAME` as at login.
- `ADMIN_PASSWORD` is taken as it's written, spaces included. It's 8 characters to 4,096 bytes, both as written and with its accents composed (NFC), and isn't blank or a hash. It has no control character, so a final line break is refused.
- A start with `ADMIN_PASSWORD` needs 7 MiB free once the data is loaded. A full board with a very low memory limit, such as 64 MB, may not have that, and then exits and says to raise `STET_MEMORY`.
- A start that can't open its port doesn't count as refused. It has applied good admin settings by then, so the old password stays shut out.

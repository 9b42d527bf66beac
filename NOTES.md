# Notes

## Open questions
- **May the board limit a request's headers to 8 KB?** They may take 32 KB today, and the room for pages doesn't cover every connection's sending that much. If they do, on a full board whose room for keys is used up too, the largest timelines get 503, against rule 19. It's left as it is, since a lower limit would turn away readers who have large cookies.

## Rules that must always hold
1. A timeline covers exactly the time that its component's notices cover, and its pieces never overlap.
2. Each piece shows the worst impact announced for its time, so an outage is never hidden or made up.
3. Two pieces that touch never have the same impact.
4. A notice that the board accepted stays until someone withdraws it, through any deploy or crash. Notices are withdrawn one at a time, except that a request may withdraw several that belong to one job, and a clearing may withdraw several past notices of one component.
5. Nobody posts or withdraws a notice, or changes a job, without a working key.
6. An open status page is never left with an old timeline, title or window.
7. When it's told to stop, the board says that it isn't ready before it turns anyone away, and answers everyone in between.
8. A notice is never edited. To change one, post the new one and withdraw the old.
9. The list of components has every component that has notices, and no other.
10. However many status pages are open, every route but `/events` still answers.
11. If the board starts with a name and a password in its settings, those log in, and no other admin or password does.
12. No session that began under another admin or another password still works.
13. A start that's refused changes nobody's access, and loses no notice.
14. A job is announced whole or not at all. Its notices are exactly its windows, through any refusal, race or crash, and no reply shows part of a change.
15. Changing or cancelling a job never adds, removes or alters a notice that isn't that job's.
16. A clearing never changes a timeline from its `before` onward, and never touches another component's notices.
17. A clearing takes effect in full or not at all, through any refusal, race or crash.
18. A component whose reasons have changed never keeps its revision, even if a rollback changed them.
19. However full the board lets itself get, and however many pages are open, a lone caller can read any timeline or clear past notices, and the admin can log in.
20. Repeating a request that adds nothing never makes the board refuse another script's outage.

## Other rules
- A notice or a piece includes its start and not its end, so an empty one is refused.
- Times are RFC 3339 with an offset, in the years 0 to 9999. They're kept to the microsecond, and sent back in UTC.
- A notice with impact `none` is a piece of the timeline. Time that no notice covers isn't.
- A component exists once it has a notice. Until then its timeline is empty, and not a 404.
- A component's or a job's name is 1 to 100 of a-z, 0-9, `-`, `_` and `.`, and starts with a letter or a digit. Any other gets 400 when posting a notice or putting a job, and 404 elsewhere.
- Any key may post or withdraw any component's notices, and use any job.
- A job's title is 1 to 200 code points, and is kept as it was sent. It isn't just Unicode's white space and zero-width spaces, and has no control character (U+0000 to U+001F, or U+007F to U+009F).
- A job has 1 to 200 windows, which may overlap, repeat or share a component. A 400 counts them from 0, as in `windows[1].end`.
- When a job is replaced, a window with the same component, instants and impact keeps its notice, with its id and its place in the component's list. Of identical windows, the earliest keep theirs. The job's other notices are withdrawn, and the new ones are posted in the order sent.
- Withdrawing a job's notice by itself gets 409, naming the job.
- A clearing withdraws each notice of its component that ends at or before `before`, whatever its impact, unless it's a job's. The others stay whole, with their ids and their places in the list.
- A clearing's `before` is read as a notice's times are, and may equal the board's clock, with which it's compared to the millisecond. One that's later, missing or invalid gets 400, which names it if the body is a JSON object with no other field.
- A timeline has a reason for each window that a job has on its component, even one that a worse impact hides. They're ordered by start, then job name, then end, then mildest impact first.
- A component gets a new revision just when its notices or reasons change. So sending a job again changes none, even with its windows in another order, and nor does a clearing that withdraws nothing, or a restart. But the first start after an earlier release has run gives every component a new one.
- Past notices don't expire. A timeline includes them until they're withdrawn.
- A component may have 10,000 notices, past ones included, and the team 1,000 keys. One more gets 409, even if it's an outage. A job's windows count, and the limit is judged on the result, so a job on a full component can still move.
- Components and jobs aren't limited. If they fill the board's memory, every post gets 507 until notices are withdrawn, and so does a job that's new or takes more room, as it does with more windows, or with one moved to a component that had no notices. Cancelling a job and clearing still work. Where a component's reasons are already past their limit, a job is only refused if it makes them larger. Room that's freed may not show until more is, and that goes for the room of closed pages and expired `Idempotency-Key`s too. So on a board that's over nine tenths full, a crowd of pages can leave it counting as full.
- `/events` may send one event for several changes, or one for a notice that left its timeline as it was.
- Revisions aren't consecutive, and can go back when a backup is restored. Those given out after a restore are still new, as long as the machine's clock hasn't been set back.
- An `Idempotency-Key` lasts a day, and belongs to the API key that sent it, so a retry with another API key posts the notice again. A repeat gets the first reply even if its notice has since been withdrawn, or its job changed. But if a third of the board's memory was in use and that reply was over 2,000 bytes, which is about a dozen windows, the repeat gets 409 `already_done`. It changes nothing either way.
- The 429 for an `Idempotency-Key` that there's no room for has the code `too_many`, and says to retry in an hour. A job that's sent again with its windows in another order counts as changing nothing.
- A job's body may take 1 MiB, one sent to `/events` a byte, and any other 64 KiB. A larger one gets 413.
- One address may have 100 event streams open. Past the whole board's limit, which is in README.md, a new stream waits up to 30 seconds and gets 503, or replaces one from the address that has the most. They all end when the drain does.
- After five wrong passwords in a row from one address, its logins get 429 until the time in `Retry-After`, even with the right password.
- There's one admin, whose session can't post notices. Ten minutes after logging in, they have to send `password` to make a key. They may have 20 sessions, and one more ends the least recently used.
- A request whose key is revoked while its body is still arriving gets 503 or 401, and its retry gets 401.
- Keys don't expire.
- An admin's name is 1 to 64 bytes, with no slash or invisible character. Case and the spaces around it don't count, in `ADMIN_NAME` as at login.
- `ADMIN_PASSWORD` is taken as it's written, spaces included. It's 8 characters to 4,096 bytes, both as written and with its accents composed (NFC), and isn't very common, blank or a hash. It has no control character, so a final line break is refused.
- A former admin's login with their last password gets 403, where any other wrong login gets 401.
- A start with `ADMIN_PASSWORD` needs 7 MiB free once the data is loaded. A full board with a very low memory limit, such as 64 MB, may not have that, and then exits and says to raise `STET_MEMORY`.
- On data from a release that kept no `admin_hash`, sessions end once, at the first start that gives a password. Starts with no password before that end none.
- A start that can't open its port doesn't count as refused. It has applied good admin settings by then, so the old password stays shut out.

# Notes

## Open questions
- **Which impacts lie between none and outage?** The board has `none`, `degraded`, `partial_outage` and `outage`, in that order.
- **How long does the load balancer need?** The board goes on answering for 20 seconds after the signal. An operator who sets `STET_LINGER` to 0 gives up rule 7, and so does a supervisor that kills the board before the drain ends, as Docker does after 10 seconds by default.
- **Which signals count as termination?** SIGTERM and SIGINT start the drain. SIGHUP, or a second Ctrl-C, ends the board at once, even during the drain. The board could ignore SIGHUP instead, but would then outlive the terminal that started it.
- **Must a deploy have no gap?** Only one process can have the data open, so the replacement starts after the old board exits, and nobody answers in between. The load balancer also has no ready board for the 20 seconds before that. On one machine, starting both boards with `STET_TAKE_OVER=HOST:PORT` hands the port over with no gap, but that turns the drain off, and so gives up rule 7.
- **Who may read and who may post?** Anyone may read a timeline. Posting takes a key, and any key may post or withdraw any component's notices.
- **Should past notices expire?** They don't. A timeline includes them until they're withdrawn, and they count toward a component's 10,000. Once it has that many, even a new outage is refused.
- **Should the number of components be limited?** It isn't. A script that makes up names can fill the board's memory, and every post then gets 507 until notices are withdrawn.
- **Should the board refuse to start if it can't appoint a new admin?** If the new password is missing, short or common, or the name was used before, it logs a warning and goes on serving. The old admin's password and sessions then still work.
- **Should replacing the admin revoke the keys?** It doesn't, so that scripts go on working. After a stolen password, the new admin has to look through `GET /keys` for any that the thief made.

## Rules that must always hold
1. A timeline covers exactly the time that its component's notices cover, and its pieces never overlap.
2. Each piece shows the worst impact announced for its time, so an outage is never hidden or made up.
3. Two pieces that touch never have the same impact.
4. A notice that the board accepted stays until someone withdraws it, through any deploy or crash. Notices are withdrawn one at a time.
5. Nobody posts or withdraws a notice without a working key.
6. An open status page is never left with an old timeline.
7. When it's told to stop, the board says that it isn't ready before it turns anyone away, and answers everyone in between.
8. A notice is never edited. To change one, post the new one and withdraw the old.
9. The list of components has every component that has notices, and no other.
10. However many status pages are open, every route but `/events` still answers.

## Other rules
- A notice or a piece includes its start and not its end, so an empty one is refused.
- Times are RFC 3339 with an offset, in the years 0 to 9999. They're kept to the microsecond, and sent back in UTC.
- A notice with impact `none` is a piece of the timeline. Time that no notice covers isn't.
- A component exists once it has a notice. Until then its timeline is empty, and not a 404.
- A component's name is 1 to 100 of a-z, 0-9, `-`, `_` and `.`, and starts with a letter or a digit. Any other gets 400 when posting, and 404 elsewhere.
- A component may have 10,000 notices, and the team 1,000 keys. One more gets 409.
- `/events` may send one event for several changes, or one for a notice that left its timeline as it was.
- Revisions aren't consecutive, and can go back when a backup is restored. Those given out after a restore are still new, as long as the machine's clock hasn't been set back.
- An `Idempotency-Key` lasts a day, and belongs to the API key that sent it, so a retry with another API key posts the notice again. A repeat gets the first reply even if its notice has since been withdrawn.
- One address may have 100 event streams open. The whole board has room for 3 for each MiB of its memory limit, or about a third of its limit on open files if that's fewer. Past that, a new stream waits up to 30 seconds and gets 503, or replaces one from the address that has the most. They all end when the drain does.
- After five wrong passwords in a row from one address, its logins get 429 until the time in `Retry-After`, even with the right password.
- There's one admin, whose session can't post notices. Ten minutes after logging in, they have to send `password` to make a key.
- A request whose key is revoked while its body is still arriving gets 503, and its retry gets 401.
- Keys don't expire, and outlast the admin who made them. A name that was ever the admin's can't be used again, and changing only `ADMIN_PASSWORD` does nothing.

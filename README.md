# Maintenance Notice Board

The board is an HTTP service that tells people when a team's systems will be down. Engineers' scripts post a *notice* for each maintenance window of a *component*, such as a database or a gateway. The board stores the notices, and merges each component's into one *timeline*, whose *pieces* show the worst impact for each stretch of time. Status pages read the timelines, and are told when they change. Anyone may read, and a script needs an API key from the board's admin.

## Posting notices and reading a timeline
Build the board and start it. It listens on port 8080, and keeps its data in the folder `data`.

    stet build
    ADMIN_NAME=ann ADMIN_PASSWORD='a long password' tmp/main

In a second terminal, log in as the admin, make an API key, post two notices that overlap, and read the timeline:

    board=127.0.0.1:8080
    token=$(curl -s $board/login --json '{"name": "ann", "password": "a long password"}' | sed 's/.*"token":"\([^"]*\)".*/\1/')
    key=$(curl -s $board/keys --oauth2-bearer "$token" --json '{"label": "deploys"}' | sed 's/.*"key":"\([^"]*\)".*/\1/')
    curl $board/components/db/notices --oauth2-bearer "$key" --json '{"start": "2027-03-02T01:00:00Z", "end": "2027-03-02T06:00:00Z", "impact": "degraded"}'
    curl $board/components/db/notices --oauth2-bearer "$key" --json '{"start": "2027-03-02T04:00:00Z", "end": "2027-03-02T08:00:00Z", "impact": "outage"}'
    curl $board/components/db/timeline

The last command prints this, on one line. The outage hides the milder notice from 04:00 on.

    {"component":"db","pieces":[
      {"start":"2027-03-02T01:00:00.000Z","end":"2027-03-02T04:00:00.000Z","impact":"degraded"},
      {"start":"2027-03-02T04:00:00.000Z","end":"2027-03-02T08:00:00.000Z","impact":"outage"}],"reasons":[]}

Ctrl-C stops the board after 20 seconds, and a second one stops it at once.

A script can also [announce a *job*](#announcing-a-job), which is several windows under one title, and a timeline then lists those windows as its *reasons*. A [*clearing*](#clearing-past-notices) withdraws a component's notices that ended by a time called `before`. Each component has a *revision*, by which a page knows whether to read its timeline again.

## What's proved
- **The merge.** For any notices, in any order, the merged pieces are in order, don't overlap and cover exactly the union of the notices. Each has the worst impact of the notices that cover it, and two that touch have different impacts. An outage is shown just when one was announced. Merging never panics.
- **The timeline route.** A timeline that it returns is that merge of all of the component's notices, and no others, as they were stored during the request. So no stored notice is left out, or shown as milder than it is.
- **Posting and withdrawing.** A post saves the notice that was sent, under the component in its path, and a withdrawal removes the one in its path. Saving or removing it leaves every other notice alone. No route edits a notice. Only a change to a job or a clearing lowers the number of notices by more than one. That a request adds or removes nothing more is only tested.
- **Jobs.** A put saves the name, the title and the windows that were sent, in their order, and a cancellation removes the job in its path. Each job always has exactly one matching notice for each of its windows, and no notice belongs to a job that's gone. Changing a job touches no notice that isn't that job's. Which windows keep their ids is only tested.
- **Clearing.** A clearing withdraws exactly those of its component's notices that end by `before` and aren't a job's, and counts them rightly. It never goes ahead if `before` is later than the board's clock, to the millisecond. Every other notice, every job and every other component's revision stay as they were. So no timeline changes from `before` onward, and other components' timelines don't change at all. If it withdraws nothing, no revision changes.
- **Reasons.** A timeline's reasons show every notice that a job has on the component, with the job's present title, and nothing else. Their order, and that each window gets just one, are only tested.
- **The list of components.** The stored list always has just the components that have notices. Sending it a page at a time is only tested.
- **Revisions.** Whenever a component's notices change, or one of its jobs gets a new title, the board's revision rises, and the component gets a new one if it still has notices. No change sets a revision back, or gives a component one that it had before. Renewing them all after a rollback gives each one that's later than any it had. These are only tested: that open pages are told, and are sent the right revision; that posts, withdrawals and jobs leave other components' revisions alone; that a rollback is noticed; and what happens after a backup is restored.

**Where the proofs stop.** They say what happens if the board carries a request out, and not that it will. Nothing about memory is proved. That a valid request is carried out, and just once, is only tested. So are reading the request, writing the reply and getting a change safely onto the disk. All but the merge also rely on the store doing what its library says. The proofs about the list and revisions start from an empty board, and those about jobs from a board with no jobs, as all earlier data is.

The compiler also checks the limits in package.stet: only the code for startup, signing in and the admin's routes reads the stored keys and passwords, no change skips its proofs, scripts' routes write only through the check for room, and only the startup code may call the store's bulk removals.

## What's checked as it runs
Nothing is saved if a notice or a job was changed without an API key, or if a component would go over its limit. These two rules aren't proved. The board also checks that a notice ends after it starts. At each change, it checks the proved rules about edits, removals, a job's leaving other notices alone, the list and revisions too.

## What's only tested
- The routes have the right paths, statuses and JSON, and accept the right names, titles and times. Generated posts, withdrawals, clearings, jobs, power failures, deploys, restored backups and imitated rollbacks are compared with a plain list of notices.
- Readiness fails before the first request is refused, and requests in between are answered.
- An accepted notice or withdrawal survives crashes, power failures and disk faults, and a retry doesn't post a notice twice.
- A job is announced, replaced or cancelled whole or not at all, through those same faults. While scripts race for one job, a timeline shows just one version of it.
- A clearing takes effect in full or not at all, through those faults too. While scripts race to clear, each notice is withdrawn once, and a timeline shows all of a clearing or none of it.
- Each route is open to just the callers in the table above. A missing, forged or revoked key is refused, even if it's revoked while its request is arriving.
- After any run of starts, only the admin and the password that were last accepted log in, and only their sessions work. A refused start changes no access and loses no notice, and one that's cut short by a crash or a disk fault takes effect in full or not at all. However its accents are spelled, a password logs in or is refused by the setting's name. It's never saved or logged.
- A key is never saved or logged, and no reply to a reader or a script gives away that another key was made, or its label. How long a reply takes isn't compared.
- Open pages end up with the latest timelines and titles. When they fill the board's room for streams, every other route still answers.
- The limits on API keys, sessions, bodies, event streams, a job's windows and the pages of components and jobs hold at and just past each. An `Idempotency-Key` belongs to the API key that sent it.
- The built program handles a component with the most notices that it may have, through a race for the last place, a kill, a change of password and a drain. It also serves the most reasons that a timeline can have, and when its memory is full it cancels a job and clears 10,000 notices. A repeat that gets `already_done` changes nothing.
- The built program keeps to its [limits on memory](#limits). When it's filled in several ways, with every page open, it serves its largest timeline and list, clears and lets the admin in. After a flood of requests that add nothing, another script's outage is accepted, and the first `Idempotency-Key` is still known.

`stet prove` checks the proofs, and `stet test --scripts` runs the tests, which try the limits on memory at 128M and 256M. The scripts in slow/ try more kinds of filling and more memory, and take a few minutes each. Run one from an empty folder, since it removes `data`:

    PROGRAM=/path/to/tmp/main PORT=9100 URL=http://127.0.0.1:9100 stet run /path/to/slow/every_flood.stet

# Reference
NOTES.md has the rules that must always hold, and the finer points that aren't given here.

## Routes
A caller that's marked "key" sends an API key as a bearer token, and the admin sends the token that logging in gave.

| Route | Caller | What it does |
|-|-|-|
| `GET /components` | anyone | Lists the components that have notices, each with its `name` and `revision`. If `next` isn't null, pass it as `?from=` for more |
| `GET /components/NAME/timeline` | anyone | The merged timeline's `pieces`, and its `reasons`: the `job`, `title`, `start`, `end` and `impact` of each job's window on it |
| `GET /events` | anyone | Server-sent events named `changed`, at once and after each change. A page then lists the components, and reads the timelines whose revision differs from the one that it has |
| `POST /components/NAME/notices` | key | Posts a notice. Its impact is `none`, `degraded`, `partial_outage` or `outage`, from mildest to worst. Send an `Idempotency-Key` header to make a retry safe |
| `GET /components/NAME/notices` | key | Lists the notices with their ids, and the `job` of each that has one |
| `DELETE /components/NAME/notices/ID` | key | Withdraws a notice that isn't a job's |
| `POST /components/NAME/clear` | key | Withdraws the notices that end at or before `before`, other than jobs', and says how many. It takes an `Idempotency-Key` too |
| `PUT /jobs/NAME` | key | Announces a job (201), or replaces it as a whole (200). It takes an `Idempotency-Key` too |
| `GET /jobs/NAME` | key | The job's `name`, `title` and `windows`, each with its notice's `id` |
| `GET /jobs` | key | Lists the `jobs`, each with its `name` and `title`, in pages as for components |
| `DELETE /jobs/NAME` | key | Cancels a job, which withdraws all of its notices |
| `POST /login`, `POST /logout` | admin | Starts or ends a session |
| `POST /keys`, `GET /keys`, `DELETE /keys/ID` | admin | Makes, lists or revokes keys. A key is shown only once |
| `GET /readyz`, `GET /livez` | anyone | Readiness for the load balancer, and liveness for a supervisor |

A page has to open `/events` again whenever it fails. A browser's `EventSource` gives up for good at an error status, such as a load balancer's 502 during a deploy.

## Settings
These are environment variables.

| Setting | Default | Meaning |
|-|-|-|
| `ADMIN_NAME`, `ADMIN_PASSWORD` | required at the first start | The admin. See [Changing the admin](#changing-the-admin) |
| `HOST`, `PORT`, `DATA` | `127.0.0.1`, `8080`, `data` | Where it listens, and its data folder |
| `HOSTS`, `STET_BEHIND_PROXY` | unset | The names that it answers to, and `http` or `https` behind a load balancer |
| `PAGE_ORIGINS` | none | The origins of status pages that call it from a browser, separated by commas |
| `STET_MEMORY` | the container's limit, or else all of the machine's memory | The most memory that it may use, such as `256M` or `2G`. See [Limits](#limits) |
| `STET_LINGER` | `20s` | How long it drains. Keep it longer than the load balancer takes to notice |

## Announcing a job
A job is a title and up to 200 windows, on any components. Each window becomes a notice, and they're all posted, changed or withdrawn at once. **A job's title and name are public,** since anyone can read them in a timeline's `reasons`.

Announce a job:

    curl -X PUT $board/jobs/switch-7 --oauth2-bearer "$key" --json '{"title": "Core switch upgrade", "windows": [
      {"component": "db", "start": "2027-03-02T04:00:00Z", "end": "2027-03-02T08:00:00Z", "impact": "outage"},
      {"component": "gateway", "start": "2027-03-02T04:00:00Z", "end": "2027-03-02T05:00:00Z", "impact": "partial_outage"}]}'

To extend it, send all of it again. The `db` window gets a new notice, and `gateway` keeps the one that it has:

    curl -X PUT $board/jobs/switch-7 --oauth2-bearer "$key" --json '{"title": "Core switch upgrade", "windows": [
      {"component": "db", "start": "2027-03-02T04:00:00Z", "end": "2027-03-02T09:00:00Z", "impact": "outage"},
      {"component": "gateway", "start": "2027-03-02T04:00:00Z", "end": "2027-03-02T05:00:00Z", "impact": "partial_outage"}]}'

The timeline of `db` now says why it's down:

    "reasons":[{"job":"switch-7","title":"Core switch upgrade",
      "start":"2027-03-02T04:00:00.000Z","end":"2027-03-02T09:00:00.000Z","impact":"outage"}]

Cancel it:

    curl -X DELETE $board/jobs/switch-7 --oauth2-bearer "$key"

A refused job changes nothing. A 400 names the `field`, and a 409 the `component` that would have too many notices.

**If a retry gets 409 `already_done`,** the first request was carried out, and the retry changed nothing. The board just didn't keep the first reply, as happens to one of over 2,000 bytes, or about a dozen windows, once a third of its memory is in use. Count it as a success, and read `GET /jobs/NAME` if you need the ids. That shows the job as it is now, or 404 if it has been cancelled since. Don't send it again under a new `Idempotency-Key`, which could undo someone's later change.

## Clearing past notices
Past notices never expire. They stay in the timeline, and count toward a component's 10,000. This withdraws those that ended by a given time, all at once:

    curl $board/components/db/clear --oauth2-bearer "$key" --json '{"before": "2026-03-02T06:00:00Z"}'

It answers with how many went, which is `{"withdrawn":0}` here, since the notices above end later. Such a notice stays whole, even if it starts earlier. A `before` that's later than the board's clock gets 400, so a mistyped year can't wipe out work that's still to come.

**A job's notices stay, however old they are,** and aren't counted, since a job is only changed as a whole. To be rid of them, cancel the job, or put it again without those windows.

## Limits
The board keeps its data in memory. It counts as full well before that runs out, so that from 128M up, with every page open, a lone caller can still read any timeline or clear past notices, and the admin can log in. A rush of large reads may get 503.

| `STET_MEMORY` | 128M | 256M | 1G | In general |
|-|-|-|-|-|
| Full at | 57 MiB | 114 MiB | 541 MiB | 56% of it, less a ninth for one request. That ninth is at least 10 MiB, and at most 29 |
| So, jobs of 200 windows | 1,050 | 2,300 | 12,400 | Roughly, with short names |
| Open pages | 192 | 384 | 1,536 | 3 for each 2 MiB, or about a third of the limit on open files if that's fewer |
| Connections | 640 | 1,280 | 5,120 | 5 for each MiB, as the limit on open files allows |
| One component's `reasons` | 3.9 MB | any | any | As JSON, 3/7 of the room for one request, less 2.5 MB |
| Room for `Idempotency-Key`s | 6.4 MiB | 12.8 MiB | 51 MiB | A twentieth |

**A full board** answers 507 to a post, and to a job that's new or takes more room. Withdrawing, clearing and cancelling still work.

**A job that would take a component's reasons past their limit** gets 507 too, even if the board has room. A reason takes about 120 bytes besides its job's name and title. So at 128M, 10,000 fit if those two come to 260 bytes, and 3,800 of the longest.

**An `Idempotency-Key` is kept for a day,** and never forgotten early. If there's no room for it, the request gets 429 and changes nothing. Send it later, or without one. A retry of one that was accepted is always answered.
- An API key may use 100,000 in a day.
- If the request leaves the board with more notices, as a post or a new job does, its `Idempotency-Key` counts as data.
- Any other goes in the room above for up to 25 hours, and takes 320 bytes and 5/4 of the reply that's kept. An API key may have no more of that room than is still free, so one gets half of it at most, and the busiest are refused first. Requests that change nothing, such as an unchanged job, are judged as if the room were half its size.

So at 128M, in a day, a script can withdraw about 10,000 notices with `Idempotency-Key`s, or send an unchanged job of ten windows about 700 times.

Hundreds of connections that send very large headers, or only half a request, can take more than the room for pages. Put a proxy that limits and buffers requests in front of a board that strangers can reach.

Data that an earlier release stored, or that was stored with more memory, can be past these limits. The board starts on it, but large requests may get 503 or 507 until you raise `STET_MEMORY`, or cancel some jobs and restart.

## Stopping and deploying
On SIGTERM or SIGINT (Ctrl-C), `/readyz` answers 503 at once, and everything else works as usual for the drain time. The board then stops taking requests, gives running ones up to 9 more seconds, and exits. SIGHUP or a second Ctrl-C ends it at once, even during the drain. Have your supervisor wait 30 seconds before it kills the board, where Docker by default waits 10.

A deploy has a gap. Only one process can have the data open, so the new board starts after the old one exits, and nobody answers in between. The load balancer also has no ready board during the drain before that. Don't close the gap with `STET_TAKE_OVER` or `STET_LINGER=0`, since both turn the drain off.

## Rolling back
An older release starts by itself if it knows all of the stored data. If it doesn't, it refuses to start and changes nothing, until you let it drop the rest.

1. Stop the board, and copy its data folder as a backup.
2. Start the older release with the admin settings that you use now, and not those of its time. If it starts, you're done.
3. If it refuses, read in its log what it would have to drop. The table below says what each part costs.
4. Add the line that its log gives, such as `go-back:3170115698`, to the file `state.through` in the data folder. Create that file if it isn't there.
5. Start the older release again. Once it has started, you can remove that line.

| What it drops | What that costs |
|-|-|
| `all_changed_in` and `key_ledger.bytes` | No notice or job is lost. When you come forward again, every component gets a new revision |
| `jobs` and `job_of` | The jobs are lost, and each window stays as a notice by itself |
| `admin_hash` | When you come forward again, the first start with `ADMIN_PASSWORD` ends the admin's sessions, even if the password is the same. Starts without it end none |

To come forward again, stop the older release and start the newer one.

## Changing the admin
The board does what its settings say as it starts, or refuses to start. An empty setting counts as unset.

| `ADMIN_NAME` | `ADMIN_PASSWORD` | What happens |
|-|-|-|
| A new name | Acceptable | It replaces the admin, whose password and sessions stop working |
| The admin's | Different and acceptable | Their password changes, and all of their sessions end |
| The admin's | Their current one, or unset | Nothing changes |
| Unset | Unset | Nothing changes, once there's an admin |

Anything else is refused: a password that's under 8 characters or too common, a new name with no password, a password with no name, or a former admin's name. A board that refuses exits with status 2 before it listens, says which setting to mend, and changes nothing.

**If the admin's password leaks:**
1. Restart with a new `ADMIN_PASSWORD`, along with the admin's name or a new one. Replace the old password wherever your settings are kept, since starting with it under the current name would bring it back. Restoring a backup brings back the admin and the keys of its time too, so start it with the new settings.
2. Log in and look through `GET /keys`. Keys outlast a change of admin or of password, so any that the thief made still work. Revoke each one that you don't recognize with `DELETE /keys/ID`.
3. Look through the notices and the jobs, since a key can change any of them.

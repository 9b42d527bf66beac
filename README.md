# Maintenance Notice Board

An HTTP service that stores maintenance notices, and merges each component's into one timeline, with the worst impact for each stretch of time. Scripts post notices with a key, and status pages read or watch the timelines.

## Running it

    stet build
    ADMIN_NAME=ann ADMIN_PASSWORD='a long password' tmp/main

Log in, make a key for a script, post two notices and read the timeline:

    board=127.0.0.1:8080
    token=$(curl -s $board/login --json '{"name": "ann", "password": "a long password"}' | sed 's/.*"token":"\([^"]*\)".*/\1/')
    key=$(curl -s $board/keys --oauth2-bearer "$token" --json '{"label": "deploys"}' | sed 's/.*"key":"\([^"]*\)".*/\1/')
    curl $board/components/db/notices --oauth2-bearer "$key" --json '{"start": "2027-03-02T01:00:00Z", "end": "2027-03-02T06:00:00Z", "impact": "degraded"}'
    curl $board/components/db/notices --oauth2-bearer "$key" --json '{"start": "2027-03-02T04:00:00Z", "end": "2027-03-02T08:00:00Z", "impact": "outage"}'
    curl $board/components/db/timeline

The last one answers:

    {"component":"db","pieces":[
      {"start":"2027-03-02T01:00:00.000Z","end":"2027-03-02T04:00:00.000Z","impact":"degraded"},
      {"start":"2027-03-02T04:00:00.000Z","end":"2027-03-02T08:00:00.000Z","impact":"outage"}]}

| Route | Caller | What it does |
|-|-|-|
| `GET /components` | anyone | Lists the components that have notices, each with its `name` and `revision`. If `next` isn't null, pass it as `?from=` for more |
| `GET /components/NAME/timeline` | anyone | The merged timeline |
| `GET /events` | anyone | Server-sent events named `changed`, at once and after each change. A page then lists the components, and reads the timelines whose revision is new to it |
| `POST /components/NAME/notices` | key | Posts a notice. Its impact is `none`, `degraded`, `partial_outage` or `outage`. Send an `Idempotency-Key` header to make a retry safe |
| `GET /components/NAME/notices` | key | Lists the notices with their ids |
| `DELETE /components/NAME/notices/ID` | key | Withdraws a notice |
| `POST /login`, `POST /logout` | admin | Starts or ends a session |
| `POST /keys`, `GET /keys`, `DELETE /keys/ID` | admin | Makes, lists or revokes keys. A key is shown only once |
| `GET /readyz`, `GET /livez` | anyone | Readiness for the load balancer, and liveness for a supervisor |

| Setting | Default | Meaning |
|-|-|-|
| `ADMIN_NAME`, `ADMIN_PASSWORD` | required at the first start | The admin. Start with a new name to replace them |
| `HOST`, `PORT`, `DATA` | `127.0.0.1`, `8080`, `data` | Where it listens, and its data folder |
| `HOSTS`, `STET_BEHIND_PROXY` | unset | The names that it answers to, and `http` or `https` behind a load balancer |
| `PAGE_ORIGINS` | none | The origins of status pages that call it from a browser, separated by commas |
| `STET_LINGER` | `20s` | How long it drains. Keep it longer than the load balancer takes to notice |

On SIGTERM, `/readyz` answers 503 at once, and everything else works as usual for the drain time. The board then stops taking requests, gives running ones up to 9 more seconds, and exits.

## What's proved
- For any notices, in any order, the merged pieces are in order, don't overlap and cover exactly the union of the notices. Each has the worst impact of the notices that cover it, and two that touch have different impacts. An outage is shown just when one was announced. Merging never panics.
- Looking up a component's notices finds all of them, and no other component's. Posting or withdrawing one leaves the others alone.
- Every change to a component's notices raises the number that open pages watch, and gives the component a new revision if it still has notices.

The last two rely on the store doing what its library says.

## What's checked as it runs
Nothing is saved if anyone but a key changed a notice, or if a component would go over its limit. A notice always ends after it starts.

## What's only tested
- The routes: reading a notice's JSON, passing the right notices to the merge, and sending the result.
- Readiness fails before the first request is refused, and requests in between are answered.
- An accepted notice survives crashes, power failures and disk faults, and a retry doesn't post it twice.
- A missing, forged or revoked key is refused, and only the admin manages keys.
- Open pages end up with the latest timelines.
- The built program handles a component with the most notices that it may have, through a kill and a drain.

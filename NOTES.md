# Notes

## Open questions
- **Which impacts lie between none and outage?** The board has `none`, `degraded`, `partial_outage` and `outage`, in that order.
- **How long does the load balancer need?** The board goes on answering for 20 seconds after the signal.
- **Who may read and who may post?** Anyone may read a timeline. Posting takes a key, and any key works for every component.

## Rules that must always hold
1. A timeline covers exactly the time that its component's notices cover, and its pieces never overlap.
2. Each piece shows the worst impact announced for its time, so an outage is never hidden or made up.
3. Two pieces that touch never have the same impact.
4. A notice that the board accepted stays until someone withdraws it, through any deploy or crash.
5. Nobody posts or withdraws a notice without a working key.
6. An open status page is never left with an old timeline.
7. When it's told to stop, the board says that it isn't ready before it turns anyone away, and answers everyone in between.

# Notes

## Rules that must always hold
1. A job wakes only when its whole condition is met, and it takes all its parts or none.
2. No part is reserved twice.
3. An approval that arrives just before a job is parked still counts.
4. No job stays parked once it could be finished.
5. No two technicians have the same job, and a woken job goes first to the one who parked it.
6. Nothing that the server has confirmed is lost, even in a power cut.
7. The purchase that it suggests wakes as many jobs as it says, and no other would wake more.
8. A reply wakes its job only once. When a job wakes, it uses up every reply that it had and that its
   condition named. Its other replies still count, as do any that it left unused if it woke under the
   first version.
9. Apart from the first version's notes, `ERR duplicate` means that the very thing that was sent has
   been recorded, once. However often the same `SCRAP` is sent, its parts are written off only once.
10. A parked job loses parts only if it's canceled, or if the technician who parked it returns or
    scraps them.
11. If the shopping list and everything owed were delivered at once, only the unanswered jobs would
    stay parked.
12. If just what the shopping list says is ordered, and nothing else changes, it's then empty.
13. A part that's only on order is never free or reserved. What an order is owed never grows, and
    falls only by what's received against it or dropped from it.
14. A part that's scrapped is gone from the shop. It never becomes free, or goes to another job.
15. Within its lease, a taken job's parts become free, or go to another job, only at its own
    technician's request.
16. A full shop of ordinary jobs gets its shopping list in seconds. A job that needs a thousand of
    one part isn't ordinary.

## Other rules
### Taking jobs
- Asking again for the job on one's bench renews its lease. A disconnection or a restart doesn't end
  a lease.
- After its lease or its keep has run out, a job is still its technician's until someone else takes
  it. Both go by the machine's clock.
- A job's age goes by when it was added, even if it has since been released.
- When several technicians are waiting for a job that's open to all, any one of them may get it.

### Parts
- A younger job may take a free part that an older one can't use yet. Nothing limits how often.
- A job that wakes as it's parked has to be taken again.
- A job keeps its reserved parts if it's released. A new condition asks for parts on top of those
  that it holds.
- A job that holds a screen and is parked on a second can wake on the one that it returns.
- A part that's named twice in one way of meeting a condition is needed twice.

### Replies
- A reply for a closed job is refused.
- Each waking adds its replies to `used_replies` in the order that its condition's ways name them, so
  `@declined | (screen & @approved)` gives `declined,approved`.

### Advice and the shopping list
- Of two purchases that wake as many jobs, the smaller comes first, and then they go by name. A job
  that also lacks a reply or a second kind of part isn't counted.
- Each page of `SHOPPING` is worked out afresh, so any change between two pages can alter either.
- `ADVISE` and `SHOPPING` share a few threads, so when many are sent at once they wait for each other.

### Connections
- A blank line gets no reply.
- A connection is closed after 12 idle hours, unless it's in `WAIT`. An idle one may be closed sooner
  if the server is full.
- A connection is closed without a reply if a line takes over 30 seconds to arrive, or if its first
  line looks like an HTTP request, as `ADD r1 HTTP/1.1` does.

# Notes

## Rules that must always hold
1. A job wakes only when its whole condition is met, and it takes all its parts or none.
2. No part is reserved twice.
3. An approval that arrives just before a job is parked still counts.
4. No job stays parked once it could be finished.
5. No two technicians have the same job, and a woken job goes first to the one who parked it.
6. Nothing that the server has confirmed is lost, even in a power cut.
7. The purchase that it suggests wakes as many jobs as it says, and no other would wake more.
8. Once a job has woken, no reply that it had and that its condition named can wake it again. Its
   other replies still count, as do any that it left unused if it woke under the first version.
9. Apart from the first version's notes, `ERR duplicate` means that the very thing that was sent has
   been recorded, once.
10. A parked job loses parts only if it's canceled, or if the technician who parked it returns or
    scraps them.
11. If the shopping list and everything owed were delivered at once, only the unanswered jobs would
    stay parked.
12. If just what the shopping list says is ordered, and nothing else changes, it's then empty.
13. A part that's only on order is never free or reserved. What an order is owed never grows, and
    falls only by what's received against it or dropped from it.
14. A part that's scrapped is gone from the shop. It never becomes free, or goes to another job.
15. However often the same `SCRAP` is sent, its parts are written off only once.
16. Within its lease, a taken job's parts become free, or go to another job, only at its own
    technician's request.
17. A full shop of ordinary jobs gets its shopping list in seconds. A job that needs a thousand of
    one part isn't ordinary.

## Other rules
- There's no sign-in, so a technician's name is taken on trust.
- A technician has taken at most one job at a time. Asking again gives the same job, and renews its
  lease. A disconnection or a restart doesn't end a lease.
- A woken job is kept for its technician for the keep time, and then anyone may take it.
- After its lease or its keep has run out, a job is still its technician's until someone else takes
  it. Both go by the machine's clock.
- `TAKE` gives the technician's current job, then the oldest that has woken for them, then the one
  whose hold ran out first, and then the oldest that's ready. A released job keeps its age.
- When several technicians are waiting for a job that's open to all, any one of them may get it.
- Parts that become free go to the oldest job that they complete, by when it was added.
- A younger job may take a free part that an older one can't use yet. Nothing limits how often.
- A job whose condition is already met wakes as it's parked, and has to be taken again.
- A job keeps its reserved parts if it's released or parked again. A new condition asks for more.
- A returned part is free like any other. So a job that holds a screen and is parked on a second can
  wake on the one that it returns.
- A woken job stays woken if its parts are scrapped, even those that it woke on.
- A part that's named twice in one way of meeting a condition is needed twice.
- A reply wakes a job only once. The server gives its name no meaning, so `declined` doesn't take back
  `approved`.
- A reply counts only for its own job, which has to be open. `PARK` refuses a condition that names a
  reply which that job has used up.
- Each waking adds its replies to `used_replies` in the order that its condition's ways name them, so
  `@declined | (screen & @approved)` gives `declined,approved`.
- A ticket, or the reference of a note or an order, can never be used again. `DELIVER`, `RECEIVE`,
  `WITHDRAW` and `SCRAP` share one set of references, and orders have their own.
- In `PARTS`, a number of five digits or more is a part, so `10000 screw` names two kinds.
- Closed jobs and orders stay in memory for good. README.md says what that costs.
- `ADVISE` names one kind of part in each purchase.
- Advice gives the smallest quantity that wakes the most jobs. Ties go to the smaller quantity, and
  then by name. A job that also lacks a reply or a second kind of part isn't counted.
- An order belongs to no job. Waking, `missing` and the purchases in `ADVISE` ignore orders.
- Each page of `SHOPPING` is worked out afresh, so a change between two pages can alter either.
- `ADVISE` and `SHOPPING` share a few threads, so when many are sent at once they wait for each other.
- A blank line gets no reply. A connection is closed after 12 idle hours, unless it's in `WAIT`, and
  an idle one may be closed sooner if the server is full. `ADVISE` and `SHOPPING` get `ERR busy` after
  a minute.
- A connection is closed without a reply if a line takes over 30 seconds to arrive, or if its first
  line looks like an HTTP request, as `ADD r1 HTTP/1.1` does.
- The shop holds 10,000 open jobs, and a billion of each part. A request names at most 10,000 of a
  part. A condition has at most 16 terms, 64 ways to be met and 31 levels of parentheses. A job has at
  most 100 replies and 500 bytes of description, and can't be parked once it holds 100 kinds of part.
- At most 10,000 orders are open. Parts that are only on order don't count towards the billion.

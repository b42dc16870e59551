# Notes

## Open questions
- **May one approval wake a job twice?** The spec doesn't say. We chose no, since a customer who
  approved one quote hasn't approved the next. A second question needs a reply with a new name.
- **Is a "single purchase" one unit, or one kind of part?** We chose one kind of part, in the
  quantity that wakes the most jobs. A caller can limit the quantity, down to one unit.
- **How strong is "preferably to the same technician"?** We keep a woken job for its technician for
  a set time, and then anyone may take it.
- **May a job that needs several parts be overtaken?** It can't hold some while it waits for the
  rest, so a younger job that needs only one of them gets it. Nothing limits how often that happens.
- **Who may connect?** The spec has no accounts, so a technician's name is taken on trust.

## Rules that must always hold
1. A job wakes only when its whole condition is met, and it takes all its parts or none.
2. No part is reserved twice.
3. An approval that arrives just before a job is parked still counts.
4. No job stays parked once it could be finished.
5. No two technicians have the same job, and a woken job goes first to the one who parked it.
6. Nothing that the server has confirmed is lost, even in a power cut.
7. The purchase that it suggests wakes as many jobs as it says, and no other would wake more.

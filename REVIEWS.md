# Reviews

## 2027-01-08, at 9486354
One bug was found, and it's in speed. No request got a wrong answer, and none caused a panic.

### Bug: one small job can leave a full shop without a shopping list
Let X(n) be `screen & (bat-a | bat-b) & (glue | tape) & (n*screw | n*clip) & (lens | cover)`. X(4) is
the condition that test/long_shopping.py calls ordinary. To park a job, `ADD`, `TAKE` and `PARK` it.

**Input:** In an empty shop:
1. Send `DELIVER n0 10000*clip`, and the same under n1 to n15.
2. Park 9,995 jobs on X(16), and then one each on X(8), X(4), X(2) and X(1). `SHOPPING` answers at once.
3. Park one more job on `screw`, and send `SHOPPING`.

**Right answer:** 9,999 each of bat-a, glue, lens and screen, and `screw quantity=159936`, since every
older job prefers screws to clips. The ticket for the list (00896df) says "A full shop of ordinary jobs
should take seconds at most."

**What it did:** `ERR busy` after 60 s, and the same when asked again. Once a screw was delivered, which
woke the last job, it answered at once again.

It takes a large shop. These were also timed, each with enough clips and a last job on `screw`:

| Older jobs | `SHOPPING` took |
|-|-|
| 9,997 on X(4), then X(2) and X(1) | 20 s |
| 9,996 on X(8), then X(4), X(2) and X(1) | 38 s |
| 9,999 with random n from 1 to 30, and the screens, batteries, lenses and covers of 300 models | 20 s for one page |
| 995 on X(16), then X(8), X(4), X(2) and X(1) | 0.8 s |

### For the owner to decide
Each of these was seen, and could hurt a user. All but the last follow from README.md or NOTES.md.
1. **A parked job's broken part can go to another job.** Job a holds a cracked screen and is parked on
   `fan`, and b is parked on `screen`. `SCRAP s1 a screen` gets `ERR parked`, which the ticket doesn't
   give (see the open question in NOTES.md). `CANCEL a` then wakes b with the cracked screen.
2. **README.md's way round that throws the job's condition away,** and it doesn't say to park the job
   again. Job a was parked on `board & @approved`. After `PARK a @cracked`, `REPLY a cracked`, the `SCRAP`
   and the keep time, bob's `TAKE` got a, with no sign that it had needed a board or an approval. In
   another run, a part that it had been waiting for arrived while it was woken, and went to a younger job.
3. **A job is handed out as finishable after its part is scrapped.** Job c wakes on `fan`. After
   `SCRAP s2 c fan`, `TAKE` gives c with no parts and no warning, and `DONE c` is accepted.
4. **Declining doesn't take back an approval.** With a screen free, send `REPLY e approved`,
   `REPLY e declined` and `PARK e (screen & @approved) | @declined`. The job wakes with the screen.
5. **The whole shopping list may not be enough if it comes in two deliveries.** Park a on
   `bat-a | bat-b` and b on `bat-b`. The list has one of each. If the bat-b comes first, a takes it, and b
   is still parked once both have come. The list then asks for another bat-b.
6. **A new delivery under one of the first version's notes is lost.** On that version's data,
   `DELIVER n1 zzz` gets `ERR duplicate that has already been recorded`, though it never was.
7. **Anyone who can connect can cancel any job, or scrap its parts,** without `HELLO`.
8. **A data file that's cut short after a crash still opens.** After 200 confirmed `SCRAP`s and `kill -9`,
   state.1 was cut to 8,192 bytes by hand, as a bad copy might. The server started with 159 of them undone,
   and logged only that it had removed 70 bytes. After a clean stop, it refuses the same cut. That's the
   store's way of starting, and a kill alone lost nothing.

### What else was tried
- 36,000 random commands against a separate model written from README.md, with `kill -9` and restarts.
  The error codes, the jobs that woke, `JOBS`, `STOCK`, `ADVISE` and `SHOPPING` all agreed.
- Eight terminals sending the same 9,000 `SCRAP`s, with the server killed or stopped partway. Each counted
  once, and the job that waited for that part stayed parked.
- `WAIT` with a lapsed keep or lease, a dropped connection, a blank line and CRLF, and `DONE`, `RELEASE` and
  `RETURN` from a technician who had lost the job.
- Odd text (emoji, other scripts, odd spaces, control characters, bad UTF-8, an HTTP request, half a
  line), and the limits on lines, descriptions, counts, terms and parentheses.
- All three earlier versions' data, a second server on the same folder or a link to it, each data file
  damaged or removed, and the folder replaced while in use.
- Full memory. `ADD`, `DELIVER` and `SCRAP` got `ERR not_saved`, jobs could still be closed, and it restarted.

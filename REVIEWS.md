# Reviews
Nothing below is still open. The slow shopping list, scrapping a parked job's parts, canceling a job on
a bench, a count without its star and README.md's example of a refusal have since been fixed. The owner
settled the other points as the program stands.

## 2027-01-08, at 9486354
One bug was found, and it's in speed. No request got a wrong answer, and none caused a panic.

### Bug: one small job can leave a full shop without a shopping list
Let X(n) be `screen & (bat-a | bat-b) & (glue | tape) & (n*screw | n*clip) & (lens | cover)`. X(4) is
the condition that test/long_shopping.py calls ordinary. To park a job, `ADD`, `TAKE` and `PARK` it.

**Input:** In an empty shop:
1. Send `DELIVER n0 10000*clip`, and the same under n1 to n15.
2. Park 9,995 jobs on X(16), and then one each on X(8), X(4), X(2) and X(1). `SHOPPING` answers at once.
3. Park one more job on `screw`, and send `SHOPPING`.

**Right answer:** 9,999 each of bat-a, glue, lens and screen, and `screw quantity=159936`, since every
older job prefers screws to clips. The ticket for the list (00896df) says "A full shop of ordinary jobs
should take seconds at most."

**What it did:** `ERR busy` after 60 s, and the same when asked again. Once a screw was delivered, which
woke the last job, it answered at once again.

It takes a large shop. These were also timed, each with enough clips and a last job on `screw`:

| Older jobs | `SHOPPING` took |
|-|-|
| 9,997 on X(4), then X(2) and X(1) | 20 s |
| 9,996 on X(8), then X(4), X(2) and X(1) | 38 s |
| 9,999 with random n from 1 to 30, and the screens, batteries, lenses and covers of 300 models | 20 s for one page |
| 995 on X(16), then X(8), X(4), X(2) and X(1) | 0.8 s |

### For the owner to decide
Each of these was seen, and could hurt a user. All but the last follow from README.md or NOTES.md.
1. **A parked job's broken part can go to another job.** Job a holds a cracked screen and is parked on
   `fan`, and b is parked on `screen`. `SCRAP s1 a screen` gets `ERR parked`, which the ticket doesn't
   give (see the open question in NOTES.md). `CANCEL a` then wakes b with the cracked screen.
2. **README.md's way round that throws the job's condition away,** and it doesn't say to park the job
   again. Job a was parked on `board & @approved`. After `PARK a @cracked`, `REPLY a cracked`, the `SCRAP`
   and the keep time, bob's `TAKE` got a, with no sign that it had needed a board or an approval. In
   another run, a part that it had been waiting for arrived while it was woken, and went to a younger job.
3. **A job is handed out as finishable after its part is scrapped.** Job c wakes on `fan`. After
   `SCRAP s2 c fan`, `TAKE` gives c with no parts and no warning, and `DONE c` is accepted.
4. **Declining doesn't take back an approval.** With a screen free, send `REPLY e approved`,
   `REPLY e declined` and `PARK e (screen & @approved) | @declined`. The job wakes with the screen.
5. **The whole shopping list may not be enough if it comes in two deliveries.** Park a on
   `bat-a | bat-b` and b on `bat-b`. The list has one of each. If the bat-b comes first, a takes it, and b
   is still parked once both have come. The list then asks for another bat-b.
6. **A new delivery under one of the first version's notes is lost.** On that version's data,
   `DELIVER n1 zzz` gets `ERR duplicate that has already been recorded`, though it never was.
7. **Anyone who can connect can cancel any job, or scrap its parts,** without `HELLO`.
8. **A data file that's cut short after a crash still opens.** After 200 confirmed `SCRAP`s and `kill -9`,
   state.1 was cut to 8,192 bytes by hand, as a bad copy might. The server started with 159 of them undone,
   and logged only that it had removed 70 bytes. After a clean stop, it refuses the same cut. That's the
   store's way of starting, and a kill alone lost nothing.

### What else was tried
- 36,000 random commands against a separate model written from README.md, with `kill -9` and restarts.
  The error codes, the jobs that woke, `JOBS`, `STOCK`, `ADVISE` and `SHOPPING` all agreed.
- Eight terminals sending the same 9,000 `SCRAP`s, with the server killed or stopped partway. Each counted
  once, and the job that waited for that part stayed parked.
- `WAIT` with a lapsed keep or lease, a dropped connection, a blank line and CRLF, and `DONE`, `RELEASE` and
  `RETURN` from a technician who had lost the job.
- Odd text (emoji, other scripts, odd spaces, control characters, bad UTF-8, an HTTP request, half a
  line), and the limits on lines, descriptions, counts, terms and parentheses.
- All three earlier versions' data, a second server on the same folder or a link to it, each data file
  damaged or removed, and the folder replaced while in use.
- Full memory. `ADD`, `DELIVER` and `SCRAP` got `ERR not_saved`, jobs could still be closed, and it restarted.

## 2027-01-08, second review, at 3d4e619
This looked where the review above didn't, and found no new bug. The code hasn't changed since, so that
review's bug and its eight questions still stand.

### For the owner to decide
Each of these was seen, and could hurt a user. To park a job, `ADD`, `TAKE` and `PARK` it.
1. **When memory is nearly full, a large request loses its connection and gets no reply.** README.md says
   that `DELIVER` then gets `ERR not_saved`. It isn't counted as a bug, since it's how the server library
   holds off a request that needs too much memory, and nothing was lost.
   - With `STET_MEMORY=128M`, deliver 10,000 each of bat-a, glue, screw and lens, and park 1,000 jobs on
     `screen & (bat-a | bat-b) & (glue | tape) & (4*screw | 6*clip) & (lens | cover)`. `ADD` and `CANCEL`
     jobs with 400-byte descriptions until one gets `ERR not_saved`, at about 119,000.
   - `DELIVER e 1000*screen` then has its connection reset, again when it's repeated, and the log has
     `task stopped: Memory`. Nothing is changed, and `DELIVER e 200*screen` is accepted.
   - The same happened to a `CANCEL` that would have woken 749 jobs, and with 96M and 10,000 such jobs,
     to every `SHOPPING` and `ADVISE`. With 512M and up to 5,000 such jobs, all were answered.
2. **Ordering the shopping list a page at a time can leave a job with nothing on order.** Park 99 jobs on
   a0 to a98, x on `bat-b | bat-a` and y on `bat-a`. The first page ends with bat-a, and the second has
   bat-b. Order just the first page, and `SHOPPING bat-a` gets `OK 0`, as if that were all. Once the order
   has come, y is still parked. Only the first page, asked for again, shows that a second bat-a is needed.
3. **The list can buy a part that no job will take.** Park a on `(lcd & glass) | assembly`, b on `lcd` and
   c on `glass`. The list has an assembly, 2 glass and 2 lcd. When that's delivered, all three wake and the
   assembly stays free. That's what its ticket's three steps give.
4. **One job can make the list buy again for many that are already covered.** With 50 bat-b free and 50
   jobs on `screen & (bat-a | bat-b)`, the list has just the screens. Park one more on `bat-a`, and it
   asks for 51 bat-a. That also follows from the three steps.
5. **`CANCEL` gives away the parts of a job that's on a bench, even if they've been fitted.** Ann has
   taken a, which holds the only screen, and bob's job b is parked on `screen`. `CANCEL a` from the desk
   wakes b. Ann isn't told until her `DONE a` gets `ERR closed`, and by then b has the screen.
6. **Easy slips are accepted, since any name may be a part.** After `REPLY c approved`, `PARK c approved`
   without the `@` leaves c parked. `JOBS unanswered` doesn't list it, and `SHOPPING` says to buy one
   `approved`. `DELIVER n1 2 screen` stocks one screen and a part called `2`. `DELIVER screen fan`, with no
   note, stocks just the fan.

### What else was tried
- The three earlier versions, built from the history, wrote random shops, which were then upgraded in one
  step or several, after a kill or a clean stop. Over 12 shops and about 96,000 steps, every page of `JOBS`,
  `STOCK`, `ORDERS` and `SHOPPING`, and `ADVISE`, read the same afterwards, and `JOBS unanswered` agreed with
  a separate check. Each old version refused the new data, and left it usable.
- 30 technicians on `WAIT`, with a 1 s lease and a 20 ms keep, through 3,000 jobs and six kills or stops.
  Every job was finished, none twice, and no screen was left over.
- Up to 3,000 terminals on `WAIT`. Each got a different job, at 8 ms a job with that many. When the server
  was full of connections, a newcomer got in once others were idle, and a `WAIT` wasn't dropped.
- `ADVISE` on eight full shops, most with several parts competing to be bought. The slowest took 12 s.
  Stopping the server during a long `SHOPPING` took 3.5 s, and eight abandoned ones didn't hold up `ADVISE`.
- A disk that refuses writes, by a limit on file size. Changes got `ERR not_saved` and woke nothing, and the
  server carried on once the limit was lifted. After a kill, it had just the confirmed deliveries.
- The limits of 100 replies, 100 kinds of part on a job and a billion of a part, half-closed connections,
  odd counts and spaces in conditions, and odd values of `--lease` and `--keep`.
- Not tried: setting the machine's clock back or forward under the built server.

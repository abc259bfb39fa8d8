# Reviews

## 2027-01-06, of 46f5adb
This looked where the review below didn't. The code is the same, so that one's findings still stand.

### Bugs
**1. A line from a snail's earlier connection can be carried out long after she has woken elsewhere.**
It can unpick what she has sewn since, or undo a `rename`, and she isn't told.

- Input: on a new ribbon, hatch ann and 99 other snails from one address (127.0.0.1). ann sews
  `x e x e x e x`. Each of the others sends one line, `e480 unpick480 ` 68 times over, and 0.3 s
  later ann sends `unpick 480`. She gets no reply, so after half a second she hangs up, wakes from
  another address (127.0.1.2), and sends `n x n x e x`.
- Right answer: NOTES.md says that waking her again "ends her earlier connection, and drops any
  line that's waiting for its turn there". Her new reply says that she has 1,980 stitches on her
  spool, so the `unpick` hasn't been done, and now it never should be. By rule 9, the 9 stitches
  that she has just sewn stay until she unpicks them.
- What it did: about 30 s later the old `unpick 480` ran, from her new spot. `look` then said 2,000
  stitches, so the new ones had gone too. That was in 4 runs of 4, whether or not she hung up. It
  also happened with just 10 other snails, within 5 s.
- With `rename rosa` as the old line and `rename lily` as the new one, she was told `You are now
  called lily.`, and later became rosa with no notice. After a restart, `wake lily lettuce leaf` got
  `No snail wakes to that name and password.`, and `wake rosa lettuce leaf` woke her. That breaks
  rule 13, which is the ticket's second "must hold".
- When she woke from the same address, the old line still ran after her welcome, but before her new
  one. README.md lists a check "after any wait for its turn" as proved, which reads as ruling all
  this out.

**2. With very many offers waiting at one place, a snail who stands beneath them is locked out.**
It takes far more snails than is likely, but each keeps to her quotas, and the ribbon has room.

- Input: hatch bo, who sends `go 270,5 snip x e x e x e x`, and far, who sends `snip go 120`. Fill
  the ribbon with snails who have 16-letter names, at most 100 from each address, and have each send
  `go 30,5 snip x e x e x e x`. Then 80,000 of them each send `name` with a title of 40 `𝄞`.
- Right answer: bo's `look` shows her view and three of the offers, and her password wakes her.
- What it did: her `look` reset the connection with no reply, and so did each `wake`, also after a
  restart. far woke, but `go 270` reset her connection, and she couldn't wake after that either. The
  log had `task stopped: Memory (its limit is 36864 KB, …)`. The server was using about 130 MB with
  no `STET_MEMORY` set, so this isn't the earlier review's bug.
- With fewer offers it's only slow. A `look` or a step there took about 0.1 s with 10,000, and 0.8 s
  with 60,000. With 40,000, one snail repeating `look` made a distant snail's `tug` take 1.8 s.

**3. An earlier connection that's waiting out the limit on lines stays open, and slows the new one.**

- Input: hatch ann, and send `e480 ` 200 times over as one line. After the reply, send it again.
  Half a second later, wake ann on a second connection, and send `n`.
- Right answer: by the rule that bug 1 quotes, the first connection ends and its line is dropped, so
  her step is answered at once. That's what happens without the second long line.
- What it did: the first connection got `Your snail has been woken somewhere else.` only after 20 s,
  in 3 runs of 3. Its line wasn't carried out, but her first step took 0 to 4 s. In a like run with
  204 laps in each line, the step took the whole 20 s.

### Tried, with nothing found
- Ribbons played on three earlier builds (90fff9c, 2191329 and e0c8843), and then stopped or killed.
  This build gave the same views, knots, motifs and laps, and let a snail rename. Each earlier build
  then refused the folder, and left it unharmed.
- Real write failures, from a limit on file size, during moves, `rename`, `news`, hatching and Old
  Selvage's steps. "Nothing was done" was true, looking and waking went on, and it recovered.
- 800 laps of changing pictures, through stops and kills, until they were in the store's own files.
  Every lap that was compared unrolled the same. If one of those files is missing or cut short, the
  server refuses to start. One flipped bit cost two laps, which got "The loom is stuck", and Old
  Selvage did 2,000 more, though the log kept saying that a merge had failed.
- 500 hatchings or wakings at once, the 100,001st snail, one address taking every connection, and
  strangers at 30 addresses guessing at a name while its owner woke.
- A client that never reads, one that half closes, a notice in the middle of a line, CRLF at the
  longest line, and SIGTERM with lines waiting.
- Passwords with a colon, a NUL, either form of an accent or 1,015 bytes. The largest and smallest
  numbers for `motif`, `motifs` and `unroll`, and bad `--pace` and `--data` values.

## 2027-01-06, of c853c72

### Bugs
**1. Once memory fills, sleeping snails can't wake, and the server hangs up on them with no reply.**
A restart doesn't clear it.

- Input: start the server with `STET_MEMORY=128M`. Hatch 1,300 snails, at most 100 from each
  address, and `quit` each. Then, for each in turn, `wake`, `e480 n e480 n e480 n e480 n e80` and
  `quit`. Every snail keeps to her quotas.
- Right answer: README.md says that when memory is three quarters full, hatching fails with "The
  loom is stuck", and so may `rename` and `news`. It doesn't list waking. NOTES.md's rule 13 says
  that her name and password wake her, also after a restart. So she should be welcomed, or at the
  very least be told to try later. Waking is also her only way to `unpick`, which is all that a
  player can do to free memory.
- What it did: the 739th `wake`, with the right password, closed the connection without a word, and
  so did later ones for other snails. The log had `Panic at std/shared_state.stet:220 "the shared
  state can't grow, because the process is near its memory limit"`. It was the same after a restart.
  A snail who had stayed connected could still `look` and `unpick`.
- With `STET_MEMORY=256M` and 2,000 snails, it came after 1,575 spools. After a restart, all nine
  wakes in 30 s were dropped, and the log also had `task stopped: Memory`. Old Selvage didn't finish
  a lap in that time at `--pace 10ms`, and kept logging "lost a step".
- With `STET_MEMORY=64M` and 400 snails, it came after 354 spools. After a restart, all nine wakes
  in 30 s got "She can't be woken just now. Try again in a little while."
- Nothing seemed lost: with `STET_MEMORY=2G`, the last two ribbons opened and their snails woke. It
  didn't happen when each snail sewed as soon as she hatched, since hatching then stopped first.

### For the owner to decide
These follow NOTES.md or README.md, but could hurt a player. Each was seen on the built server.
1. **One visitor can hide the whole ribbon for good.** 53 snails with 50 knots each fill all 2,640
   spots. That's within one address's hour of hatchings, and took 12 seconds. `look` and `unroll`
   then show `o` in place of every stitch, nobody can tie a knot, and nobody else can untie one.
2. **One visitor can fill the memory,** since nothing is cleared away. That leads to bug 1. New
   stitches and knots are then refused too, which README.md doesn't say.
3. **A motif can seem to credit the wrong snail.** ann and bo name one, ann renames to rosa, and bo
   renames to ann. The caption still says `ann's "a rose"`, though ann is now the heron's maker.
4. **News can be lost with a connection.** With 25 knots to hear of, send `news` twice and drop the
   connection without reading. `news again` has the second ten, and the first ten are never told.
5. **Players who share an address, as behind a proxy, can hold each other up.** After a stranger's
   five wrong passwords, the right one is put off too. With 99 snails each sending one costly line,
   a step took 19 s from their address, and 0.1 s from another.

### Tried, with nothing found
- 30,000 random commands by five snails over TCP, against a separate model written from NOTES.md:
  moves, spools, unpicking, knots, offers and their ties, `feel`, `news`, `rename`, waking and
  restarts, at the seam and at a panel's edge.
- Names that change hands between snails with the same and different passwords, just after a
  successful or a failed `wake`. Twenty snails racing for one name, 26 times.
- Odd names, notes, passwords, counts and spots, bad UTF-8, lines of 1,024 and 1,025 bytes, a last
  line with no ending, and 300 piped lines.
- Twelve kills while six snails sewed and Old Selvage ran. No answered line was lost, none was half
  done, and earlier laps unrolled the same.
- A second server on the same folder is refused, and a folder behind a link opens. A journal that's
  cut short after a clean stop is refused. After a kill, it opens without its end, and the log says
  that it was torn.

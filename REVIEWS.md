# Reviews

## 2027-01-06, of c853c72

### Bugs
**1. Once memory fills, sleeping snails can't wake, and the server hangs up on them with no reply.**
A restart doesn't clear it.

- Input: start the server with `STET_MEMORY=128M`. Hatch 1,300 snails, at most 100 from each
  address, and `quit` each. Then, for each in turn, `wake`, `e480 n e480 n e480 n e480 n e80` and
  `quit`. Every snail keeps to her quotas.
- Right answer: README.md says that when memory is three quarters full, hatching fails with "The
  loom is stuck", and so may `rename` and `news`. It doesn't list waking. NOTES.md's rule 13 says
  that her name and password wake her, also after a restart. So she should be welcomed, or at the
  very least be told to try later. Waking is also her only way to `unpick`, which is all that a
  player can do to free memory.
- What it did: the 739th `wake`, with the right password, closed the connection without a word, and
  so did later ones for other snails. The log had `Panic at std/shared_state.stet:220 "the shared
  state can't grow, because the process is near its memory limit"`. It was the same after a restart.
  A snail who had stayed connected could still `look` and `unpick`.
- With `STET_MEMORY=256M` and 2,000 snails, it came after 1,575 spools. After a restart, all nine
  wakes in 30 s were dropped, and the log also had `task stopped: Memory`. Old Selvage didn't finish
  a lap in that time at `--pace 10ms`, and kept logging "lost a step".
- With `STET_MEMORY=64M` and 400 snails, it came after 354 spools. After a restart, all nine wakes
  in 30 s got "She can't be woken just now. Try again in a little while."
- Nothing seemed lost: with `STET_MEMORY=2G`, the last two ribbons opened and their snails woke. It
  didn't happen when each snail sewed as soon as she hatched, since hatching then stopped first.

### For the owner to decide
These follow NOTES.md or README.md, but could hurt a player. Each was seen on the built server.
1. **One visitor can hide the whole ribbon for good.** 53 snails with 50 knots each fill all 2,640
   spots. That's within one address's hour of hatchings, and took 12 seconds. `look` and `unroll`
   then show `o` in place of every stitch, nobody can tie a knot, and nobody else can untie one.
2. **One visitor can fill the memory,** since nothing is cleared away. That leads to bug 1. New
   stitches and knots are then refused too, which README.md doesn't say.
3. **A motif can seem to credit the wrong snail.** ann and bo name one, ann renames to rosa, and bo
   renames to ann. The caption still says `ann's "a rose"`, though ann is now the heron's maker.
4. **News can be lost with a connection.** With 25 knots to hear of, send `news` twice and drop the
   connection without reading. `news again` has the second ten, and the first ten are never told.
5. **Players who share an address, as behind a proxy, can hold each other up.** After a stranger's
   five wrong passwords, the right one is put off too. With 99 snails each sending one costly line,
   a step took 19 s from their address, and 0.1 s from another.

### Tried, with nothing found
- 30,000 random commands by five snails over TCP, against a separate model written from NOTES.md:
  moves, spools, unpicking, knots, offers and their ties, `feel`, `news`, `rename`, waking and
  restarts, at the seam and at a panel's edge.
- Names that change hands between snails with the same and different passwords, just after a
  successful or a failed `wake`. Twenty snails racing for one name, 26 times.
- Odd names, notes, passwords, counts and spots, bad UTF-8, lines of 1,024 and 1,025 bytes, a last
  line with no ending, and 300 piped lines.
- Twelve kills while six snails sewed and Old Selvage ran. No answered line was lost, none was half
  done, and earlier laps unrolled the same.
- A second server on the same folder is refused, and a folder behind a link opens. A journal that's
  cut short after a clean stop is refused. After a kill, it opens without its end, and the log says
  that it was torn.

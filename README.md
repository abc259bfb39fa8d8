# The Snails' Endless Hem

This is a game of shared embroidery, which players reach over TCP with any line-by-line client. Each
player is a snail on one long linen ribbon, and trails colored thread as she crawls.

The ribbon has a half twist in it, so one lap of 480 steps takes you over both of its faces and
home. The back of every stitch, and any thread that you run underneath, lies on top half a lap away.
Your tidy rose leaves a tangle in somebody else's view, and she may work it into a heron. Meanwhile
an ancient snail called Old Selvage circles forever, and dyes old thread in the season's color.

## Running it

Build the server and start it:

    stet build
    tmp/main --listen 127.0.0.1:7000

It keeps the ribbon in the folder ./data, and everything there survives a restart. If other people
will play on it, also read [Running a server for others](#running-a-server-for-others).

## Your first stitches

Connect from another terminal with `nc 127.0.0.1 7000`, and hatch a snail with a name and a
password. The connection isn't encrypted, so don't use a password that matters.

    hatch ann lettuce leaf

The first snail on a new ribbon hatches at 30,5, which is 30 steps along it and on row 5. Now dip
your needle, so that your thread runs underneath, and sew a ring of crosses:

    dip n2 x n x ne x e x e x se x s x sw x w x w x ne x

The reply shows the ribbon around you, from edge to edge:

       ========10========20========30========40========50========60=
     0
     1                              xxx
     2                             x   x
     3                             x @ x
     4                             .xxx
     5
     6
     7
     8
     9
    10
       =============================================================
    You are at 32,3, running madder underneath, with 1,966 stitches on your spool.

Next, look at what that has left on the other face:

    peek

This is what a snail sees half a lap away:

       ========250=======260=======270=======280=======290=======300
     0
     1
     2
     3
     4
     5
     6                             |**x
     7                             * x *
     8                             *   x
     9                              x**
    10
       =============================================================
    This is the other face, half a lap away. You're under 272,7.

In a picture, `@` is you, `&` is another snail, `o` is a knot, `*` is a tangle, and `.` is the
pucker of a thread underneath. Old Selvage is `Q`, and she may be passing through yours.

Type `quit` to leave. Next time, come back with `wake ann lettuce leaf`.

## Commands

| Type | What it does |
|-|-|
| `n` `ne` `e` `se` `s` `sw` `w` `nw`, or `e 12` | You crawl a step, or many, and trail thread. The ribbon has 11 rows. |
| `go 33,4`, `go 33` | You crawl to a spot, or to that place on your row, and sew nothing on the way. |
| `dip`, `snip`, `sew` | `dip` runs your thread underneath, or on top again. `snip` stops it trailing, and `sew` trails it on top. |
| `x` `+` `/` `\` `-` `\|` | You sew that stitch where you are. |
| `dye woad` | You change the color of your thread. `dye` by itself lists the colors. |
| `unpick`, `unpick 5` | You take out your own stitches, here or within 5 steps. |
| `untie` | You take out your own knot here. |
| `through` | You squeeze through the cloth, and come up half a lap away. |
| `tug` | You tug at the cloth. A snail directly beneath you feels this, and any other move. |
| `view color`, `view letters`, `view plain` | You choose how dyes are shown. A dye's letter is its initial, but oak's is `k`. |
| `look`, `peek`, `feel` | You see this face, the other face, or whose thread is underfoot. |
| `knot Is that a heron?`, `read` | You leave a note in a knot, or read those nearby. Each snail may have one knot on a spot, counting both faces. A cross that's sewn there later shows in place of the `o`. |
| `name a rose` | You offer a name for what you've sewn on your side. It becomes a motif once a snail on the other face answers by naming hers. A name can't hold `"`, though it may hold a character that only looks like it, such as `”`. |
| `motifs`, `motif 1` | You list the motifs, or see both faces of one. |
| `news`, `news again` | You hear what others have sewn, tied and named by your work, ten lines at a time, or repeat the latest that you heard. |
| `season` | You hear where Old Selvage is, and what color she's dyeing old thread. |
| `unroll`, `unroll 1`, `unroll 1 color` | You see the whole ribbon, today or after one of her laps. You don't need a snail for this. |
| `rename rosa` | You change your name, and wake by it from then on. Your old one is free at once for anyone to take. Motifs keep the names that they were made under. |
| `help`, `quit` | You list the commands, or go to sleep where you are. |

The moves from crawling down to `view` can share a line, and every other command takes a line to
itself. You can sew over anyone's thread, and hers stays under yours. Your spool holds the thread
for your stitches. If it runs out as you crawl, your thread is snipped and you go on. NOTES.md has
the smaller rules.

## What's proved

A rule that's proved holds for every input, and not just for those that a test tried. Some gaps
apply to every rule here. It's only tested that a player is the snail she says she is, that her line
is read rightly and carried out as that snail's, and that replies and pictures show what happened. A
command that a rule allows can still fail because the disk or the memory is full. The proofs take
the store's word for how its tables behave, and say nothing of a call that panics.

These are proved of every change that's saved, so a command that's added later has to keep them too.
They're also checked as each change runs, and nothing is saved if one is broken.
- **A snail changes only her own stitches, knots and snail.** All that she sews, ties or names is in
  her name, and new thread is dated to that moment. She adds no lap's picture, and takes away
  another's offer only by answering it.
- **No two snails ever have the same name,** and nobody can change a snail's name but herself.
- **The ancient snail changes only the color of thread that's a lap old.** She makes or removes no
  stitch, and touches no knot, motif, offer or snail. Nobody else moves her on.
- **Nobody else can mark a snail's news as heard,** or change what `news again` repeats to her.
- **Each new stitch, knot, offer and motif is numbered after all that earlier changes made.** `news`
  goes by those numbers. The order within one line of moves is only tested.
- **A new motif has two different makers on opposite faces,** each with at least 8 stitches counted
  for her side. One had offered her name for it, and the other answers. The counting is only tested.
- **A finished lap's saved picture never changes,** nor does a named motif, nor a snail's password.
  What a lap's picture holds, and finding the right one to unroll, are only tested.

These are proved of the code that carries out each command.
- **`rename` takes any well-formed name, unless another snail has it.** If another has it, or it's
  hers already, nothing changes. Otherwise the name is hers alone, and nothing else changes about
  her or the ribbon. No move changes her name. Which names are well formed, and waking her by the
  new one, are only tested.
- **A stitch and its reverse agree.** Looking up either finds the same threads, and the reverse is
  half a lap away, flipped edge for edge. A knot is the same from both faces too. Gathering a spot's
  stitches for a picture is only tested.
- **Crawling straight on, east or west, leads over the other face and home** in one lap and no
  sooner, whatever is left on the spool. Only the edge can refuse any other crawl. After any line of
  moves, a snail is saved where its steps lead. Which way each direction points is only tested.
- **`go` and `news` change no stitch, knot, offer or motif.** Once its spot has been read, `go` is
  never refused, ends there, and leaves her thread set as it was. The way that it takes, and the
  turns that it costs, are only tested.
- **A `news` reply isn't marked as heard if she has heard other news since it was worked out.** Her
  latest reply that had news is kept for `news again`, and "No news." doesn't replace it. What a
  reply holds, and how much is marked as heard, are only tested.
- **A crawl snips the thread only if the spool is empty and a step needs a new stitch.** It then
  gives the first spot that it left unsewn. Counting the spool, and choosing the first such spot in
  a whole line, are only tested.
- **A stitch that a snail types or trails is her own, whatever others have sewn there,** up to where
  her spool runs out, and a knot that's accepted is there. `unpick` takes out just those of her
  stitches that are within reach, and no other move takes any out. That's proved of one move. Which
  stitch a step leaves, which thread lies on top, measuring the distance, and saving the work of
  every move in a line are only tested.
- **No other snail's knot stops a snail tying hers.** It's refused only if she has one on that spot,
  on either face, or has used her quota. No move but her own `untie` there takes it out. Counting
  her knots, the order that they're read in, and when a cross shows over them are only tested.
- **A snail tugs at the cloth wherever one of her moves begins or ends.** The steps in between, and
  telling whoever is beneath, are only tested.
- **Before each command, a connection takes hold of its snail,** after any wait for the limit on
  lines, and a welcome is worked out only after a wait for any earlier hold to end. That a hold is
  refused once she has woken elsewhere, and lasts until the line is saved or dropped, is only tested.
- **Each of the ancient snail's steps gives the season's dye to all the old thread where she is,**
  and to no other. The order of the seasons, and her pace, are only tested.
- **Naming a side answers the nearest offer that can be answered,** if there is one. Neither maker
  had reached her quota of motifs, and the motif keeps a picture of each face and the names that its
  makers have then. Measuring the distance from where she stands, breaking a tie, counting a snail's
  motifs, and what the pictures hold are only tested.

## What's only tested

- **Whatever was answered survives a restart.** The tests in src/scenes/ run the server on a
  simulated disk. They try crashes, power failures and disk faults during a line of moves, a
  hatching, a naming, a renaming, `news` and the end of a lap.
- **Once she's welcomed, nothing sent on an earlier connection changes anything.**
  src/scenes/waking.tests wakes her while each kind of change waits for a slow disk, and
  test/displaced.stet wakes her while a line waits behind a busy crowd's.
- **Her right password gets a welcome, or tells her to try again later.** test/full.stet fills the
  built server's memory, and has snails wake and unpick. test/cramped.stet and slow/squeezed.stet
  leave too little for some lines, which still have to be answered. test/crowd.stet has a snail
  wake, look, move and name beneath 80,000 offers.
- **A new motif's caption reads back as just its two makers,** whatever they call their sides.
  The exception is an offer from an [older ribbon](#older-ribbons).
- **`news` tells each piece of her news exactly once.** That covers what counts as news, its order,
  where a full reply stops and the next goes on, and the welcome's last line. If a reply is saved
  but never arrives, `news again` has it.
- **No reply depends on a password,** beyond whether she hatches or wakes. One test plays the same
  scene with two passwords, and compares the replies. The compiler keeps the code that words a reply
  from reading a password's hash.
- **Moves, knots, motifs, news, renaming, redyeing and each lap's picture follow the rules.**
  src/model.tests has four snails play at random, and compares the outcome with a plain model.
- Tugs, notices, views, rate limits and the numbers in the quotas have tests of their own, and so
  does the example above.
- test/run.stet covers the whole ribbon with stitches on the built server, sends the costliest
  lines, and kills it. It also opens the ribbons that three earlier builds saved, and has a name
  change hands while a password is being checked.
- test/piles.stet times a step, `look`, `unroll` and `rename` with 100 spools piled on the same
  stitches.
- test/news.stet times waking, `news` and a step with 100 spools sewn by one snail's work, and far
  from another's.

## Running the checks

The first of these commands proves the rules. The second runs the tests in src/, and then the
scripts in test/, which play on the built server.

    stet prove --thorough
    stet test --thorough --scripts

The script in slow/ takes too long to run with those, so run it by hand from the project's top. It
needs an empty folder and a free port. It has passed if it exits with 0, whatever the server logs
about running short of memory.

    stet build
    stet build slow/squeezed.stet -o tmp/squeezed
    (built="$PWD/tmp"; cd "$(mktemp -d)" && PROGRAM="$built/main" PORT=7001 "$built/squeezed")

## Running a server for others

`--listen HOST:PORT` says where players connect, and `--data DIR` says where the ribbon is kept.
`--pace` is how long Old Selvage takes over a step. The default is `10s`, so a lap takes her 80
minutes. Try `--pace 100ms` to watch the seasons turn.

### Older ribbons
A ribbon that an earlier build saved opens as it was, and its snails can rename. If it's from before
`news`, nothing that's already on it is news. The earlier build may not be able to open it again, so
copy the folder first if you may want to go back.

Its motifs and offers keep their names, even those that hold `"`. Such an offer can still be
answered, and the motif's caption may then mislead a reader about who made it. This is known, and it's
meant to stay that way.

### Memory
Stitches, knots, motifs and each snail's latest news are kept in memory, and nothing clears them
away. One address may try to hatch 100 snails an hour. This is what they can add, as measured on the
built server over 500 snails with the longest names:

| By | In an hour | Memory |
|-|-|-|
| stitches | 100 full spools, or 200,000 stitches | about 15 MB |
| knots | 5,000 with the longest notes | about 5 MB |
| motifs | 5,000, since the same work may be named again | about 13 MB |
| news | 100 of the longest replies, kept for `news again` | about 1 MB |

Together that's about 800 MB a day. A snail also keeps a number for each waiting offer that she has
heard of.

The limit is `STET_MEMORY`, or else the machine's memory. New work stops at 70% of it. That figure
is settled, since it leaves room for unpicking. A line that's refused for want of memory gets "The
loom is stuck, and nothing was done".
- **From 70% of the limit,** new stitches, knots, offers and motifs are refused. So is a crawl that
  trails thread over bare linen.
- **From about 75%,** hatching is refused too. `rename` may be refused, and so may `news`, which has
  to save what a snail has heard. Old Selvage may lose steps.
- **When there's next to no room,** as after the limit has been lowered, any line that needs much is
  refused, such as unpicking a whole spool at once. A smaller `unpick`, such as `unpick 20`, needs
  less. If there's no room even to wake a snail, she gets "She can't be woken just now. Try again in
  a little while."

Until there's next to no room, a snail can still wake, look, read, crawl snipped, `go`, unpick and
untie.

**To recover,** restart the server with a higher `STET_MEMORY`. Nothing is lost. Players can also
make room by unpicking and untying, though some of it comes back only at the next restart. Set the
limit to 112M or more. Below that, no memory is kept for checking passwords, so a snail who hasn't
woken lately can't wake while it's full.

### Waits
Each of Old Selvage's steps is one save, so that a column is never half dyed. All moves, namings,
hatchings, renamings and `news` wait for it, and she briefly needs about 400 bytes for each thread
that she redyes, so leave room for that. With 10,000 snails' thread on one column, or 1.6 million
threads to redye, the wait was about 7 seconds and she took 660 MB. It comes again each season.

Waking and `news` look through what has been sewn since the snail last asked. That takes up to about
0.15 s for each 100 full spools, and other snails go on meanwhile.

Beneath 80,000 waiting offers, waking, `look`, a step and `name` each take about 0.06 s.

### Behind a proxy
The server sees only the proxy's address, so it takes all of its players for one visitor.
- They share the 100 hatchings an hour, and guests share one limit on lines.
- Anyone's five wrong passwords for a snail make her owner wait too.
- Each snail has her own limit on lines, but an address takes its turns as one. With 100 snails at
  one address sending the costliest lines, a step took 0.2 s from another address, and 21 s from
  theirs. Behind a proxy, everyone waits the 21 s.

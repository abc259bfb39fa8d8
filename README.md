# The Snails' Endless Hem

A TCP server where players are snails, embroidering one linen ribbon with a half twist in it. The
back of every stitch, and any thread that you run underneath, lies on top half a lap away, in
somebody else's view.

## Running it

    stet build
    tmp/main --listen 127.0.0.1:7000

`--data DIR` is where the ribbon is kept (./data by default). `--pace 10s`, the default, is how
long the ancient snail takes over a step, so a lap takes her 80 minutes. Try `--pace 100ms` to watch
the seasons turn. There's no TLS, so players shouldn't use a password that matters.

## Playing

Connect with any line-by-line client, such as `nc 127.0.0.1 7000`, and type:

    hatch ann lettuce leaf
    dip n2 x n x ne x e x e x se x s x sw x w x w x ne x
    peek

That dips your needle, so that your thread runs underneath, and sews a ring of crosses. The middle
of your view is on the left, and on the right is what a snail sees half a lap away:

    1    xxx         6   |**x
    2   x   x        7   * x *
    3   x @ x        8   *   x
    4   .xxx         9    x**

`@` is you, `&` another snail, `Q` the ancient one, `o` a knot, `*` a tangle, and `.` the pucker of
a thread underneath. Next time, come back with `wake ann lettuce leaf`.

| Type | To |
|-|-|
| `n` `ne` `e` `se` `s` `sw` `w` `nw`, or `e 12` | crawl, trailing thread. A lap is 480 steps, and the ribbon is 11 wide |
| `dip`, `snip`, `sew` | run your thread underneath (or on top again), not at all, or on top |
| `x` `+` `/` `\` `-` `\|` | sew that stitch here |
| `dye woad` | change thread. `dye` lists the colors |
| `unpick`, `unpick 5` | take out your own stitches, here or within 5 steps |
| `through` | squeeze through the cloth, and come up half a lap away |
| `tug` | tug at the cloth. A snail directly beneath feels this, and any other move |
| `view color`, `view letters`, `view plain` | choose how dyes are shown |
| `look`, `peek`, `feel` | see this face, the other face, or whose thread is underfoot |
| `knot Is that a heron?`, `read`, `untie` | leave a note, read those nearby, or take yours out |
| `name a rose` | name your side. It's a motif once a snail on the other face names hers |
| `motifs`, `motif 1` | list the motifs, or see both faces of one |
| `season` | hear where Old Selvage is, and what color she's dyeing old thread |
| `unroll`, `unroll 1`, `unroll 1 color` | see the whole ribbon, today or after one of her laps. This needs no snail |
| `help`, `quit` | |

The moves from crawling down to `view` can share a line. NOTES.md has the smaller rules.

## What's proved
- **A stitch and its reverse agree.** Looking up either finds the same thread, and the reverse is
  half a lap away, flipped edge for edge. A knot is the same from both faces too. Turning stitches
  into pictures is only tested.
- **Stepping straight on, east or west, leads over the other face and home** in one lap and no
  sooner. That the crawl command takes those steps is only tested.
- **No line of moves changes another snail's stitches or knots.** That a player is the snail she
  says she is, and that new work is put in her name, is only tested.
- **Redyeing changes only color,** and only of thread that's a lap old where the ancient snail is,
  all of which takes the season's dye. The order of the seasons, and her rounds, are only tested.
- **A new motif has two different makers on opposite faces,** each with at least 8 stitches counted
  for her side. The counting, and that both gave it a name, are only tested.

The proofs take the store's word for how its tables behave.

Three rules are checked on every change, and nothing is saved if one is broken: a finished lap's
picture never changes, nor does a named motif, nor a snail's password.

The rest is only tested. That includes tugs, what each lap's picture holds, and that whatever was
answered survives a crash or a power failure. test/run.stet covers the whole ribbon with stitches on
the built server, sends the costliest lines, and kills it.

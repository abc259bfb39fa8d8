// Crawling, sewing and unpicking.
import tasks
import server/scenarios
import /src/main { bare_linen, hatch, middle_of, restart, send, wake, with_ann_and_bo, with_server }

with scenarios

test "crawling straight on goes over the other face and home" {
  with_server(() => {
    hatch("ann")
    expect send("ann", "n 3").contains("at 30,2")
    expect send("ann", "e 240").contains("at 270,2")
    expect send("ann", "through").contains("at 30,8")
    expect send("ann", "through e 240").contains("at 30,2")
  })
}

test "a crawl goes on when the spool runs out, and says where the thread was snipped" {
  with_server(() => {
    hatch("ann")
    before = "You are at 30,1, trailing madder on top, with 76 stitches on your spool."
    expect send("ann", "e480 n e480 n e480 n e480 n").contains(before)
    expect send("ann", "e480 x").contains("Your spool would run out, so you do none of it.")
    expect send("ann", "look").contains(before)

    expect send("ann", "e480").lines()[13..15] == [
      "You are at 30,1, your madder thread snipped, with 0 stitches on your spool.",
      "Your spool ran out at 107,1, so your thread was snipped.",
    ]
    expect not send("ann", "look").contains("ran out")

    // Her own stitches need no thread.
    var sight = send("ann", "sew e76")
    expect sight.contains("at 106,1, trailing madder on top") and not sight.contains("ran out")
    expect sight.lines()[2] == " 1 {"-".repeat(30)}@"
    expect send("ann", "feel").starts_with("- ann's madder, sewn from this face")

    sight = send("ann", "dip ne sew e2")
    expect sight.contains("at 109,0, your madder thread snipped")
    expect sight.count("ran out") == 1 and sight.contains("ran out at 107,0,")
  })
}

test "a line that would go over the edge moves nothing and sews nothing" {
  with_server(() => {
    hatch("ann")
    expect send("ann", "e 4 n 6").contains("over the ribbon's edge")
    expect send("ann", "look").contains("at 30,5, trailing madder on top, with 2,000 stitches")
  })
}

test "a tidy rose leaves a tangle in the neighbor's view" {
  with_ann_and_bo(() => {
    expect middle_of(send("ann", "dip n2 x e2 x s x sw2 x snip e"))
      == [` 3     x.x`, ` 4     . x`, ` 5      .`, ` 6     x@`]
    expect middle_of(send("bo", "look"))
      == [` 4      x`, ` 5      @\`, ` 6      | *`, ` 7      *-*`]
    expect middle_of(send("ann", "peek")) == [` 4     x`, ` 5     &\`, ` 6     | *`, ` 7     *-*`]
    expect middle_of(send("bo", "view letters"))[3] == " 7      mmm"
  })
}

test "the example in README.md runs as shown" {
  with_server(() => {
    hatch("ann")
    expect send("ann", "dip n2 x n x ne x e x e x se x s x sw x w x w x ne x").trim_end() == """
         ========10========20========30========40========50========60=
       0
       1                              xxx
       2                             x   x
       3                             x @ x
       4                             .xxx
       5
       6
       7
       8
       9
      10
         =============================================================
      You are at 32,3, running madder underneath, with 1,966 stitches on your spool.
      """
    expect send("ann", "peek").trim_end() == """
         ========250=======260=======270=======280=======290=======300
       0
       1
       2
       3
       4
       5
       6                             |**x
       7                             * x *
       8                             *   x
       9                              x**
      10
         =============================================================
      This is the other face, half a lap away. You're under 272,7.
      """
  })
}

test "a neighbor feels the back of a stitch and the thread run under it, and can't unpick them" {
  with_ann_and_bo(() => {
    _ = send("ann", "snip sw dip dye woad ne /")
    _ = send("bo", "- unpick 480")
    expect send("ann", "feel")
      == "/ ann's woad, sewn from this face\n/ ann's woad, run underneath\n\n"
    expect send("bo", "feel")
      == "\\ ann's woad, sewn from the other face\n\\ ann's woad, lying loose on top\n\n"

    _ = send("ann", "unpick")
    expect send("bo", "feel") == bare_linen
  })
}

test "feel lists a stitch's five latest threads, and counts the rest" {
  with_server(() => {
    for name in ["ann", "bo", "cy", "di", "ed", "fay", "gil"] { hatch(name) }
    for (name, steps) in [("gil", 111), ("fay", 314), ("ed", 74), ("di", 277), ("cy", 37)] {
      expect send(name, "snip w{steps} -").contains("at 30,5")
    }

    expect send("cy", "feel").trim().lines().size == 5
    _ = send("bo", "snip through -")
    expect send("bo", "feel").ends_with("from this face\n- and 1 more\n\n")
    _ = send("ann", "snip -")
    expect send("ann", "feel").trim().lines() == [
      "- ann's madder, sewn from this face",
      "- bo's saffron, sewn from this face",
      "- cy's woad, sewn from this face",
      "- di's fern, sewn from this face",
      "- ed's plum, sewn from this face",
      "- and 2 more",
    ]
  })
}

test "stitches sewn over another's can be named, and stay when she unpicks hers" {
  with_ann_and_bo(() => {
    _ = send("ann", "e480")
    expect send("bo", "e8").contains("at 278,5, trailing saffron on top, with 1,992 stitches")
    expect send("bo", "feel").trim().lines() == [
      "- bo's saffron, sewn from this face",
      "- ann's madder, sewn from this face",
      "- ann's madder, sewn from the other face",
    ]
    expect send("bo", "name a stem").contains("once a snail on the other face")

    expect send("ann", "e8").contains("1,520 stitches")
    expect send("ann", "name a vine")
      .contains(`Motif 1, from lap 1: bo's "a stem" at 278 and ann's "a vine" at 38.`)
    expect send("ann", "unpick480").contains("2,000 stitches")
    expect send("bo", "feel") == "- bo's saffron, sewn from this face\n\n"
  })
}

test "the thread sewn last shows from either face, even after a restart, until it's unpicked" {
  with_ann_and_bo(() => {
    _ = send("ann", "dye fern x snip e2")
    expect middle_of(send("bo", "through dye rose x snip e view letters")) == [" 5     r@&"]
    expect middle_of(send("bo", "peek")) == [" 5     r"]

    // Sewing it again doesn't bring hers to the top.
    expect send("ann", "w2 x e2").contains("1,998 stitches")
    expect middle_of(send("bo", "look")) == [" 5     r@&"]

    restart()
    _ = wake("back", "bo")
    expect middle_of(send("back", "look")) == [" 5     r@"]
    expect middle_of(send("back", "unpick 1")) == [" 5     f@"]
  })
}

test "when two sew the same stitch at once, each has her own" {
  with_ann_and_bo(() => {
    _ = send("bo", "through")
    replies = simulate(only: [], () => tasks.map(["ann", "bo"], name => send(name, "/")))
    expect replies.count(reply => reply.contains("1,999 stitches")) == 2
    expect send("ann", "feel").trim().lines().sorted()
      == ["/ ann's madder, sewn from this face", "/ bo's saffron, sewn from this face"]
  })
}

// This runs many times, with a crash, a power failure or a bad disk at each write in turn.
test "whatever fails, a line is sewn whole or not at all, and is kept if it was answered" {
  with_server(() => {
    hatch("ann")
    reply = simulate(() => send("ann", "e 3 x"))

    _ = wake("back", "ann")
    sight = send("back", "look")
    was_saved = sight.contains("at 33,5") and sight.contains("1,995 stitches")
    was_dropped = sight.contains("at 30,5") and sight.contains("2,000 stitches")
    expect was_saved or (was_dropped and not reply.contains("at 33,5"))
  })
}

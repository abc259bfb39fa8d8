// Seeing other snails, and feeling their tugs.
import server/scenarios { close }
import /src/main { hatch, middle_of, needs_a_snail, notices, send, with_ann_and_bo, with_server }

with scenarios

test "snails on one face see each other" {
  with_ann_and_bo(() => {
    _ = send("bo", "snip through e2")
    sight = send("ann", "look")
    expect middle_of(sight) == [" 5      @ &"]
    expect sight.contains("You see Old Selvage at 0,5 and bo at 32,5.")
  })
}

test "a snail feels the tug of one directly beneath her, and of nobody else" {
  with_ann_and_bo(() => {
    expect notices("ann") == "* A tug: bo is directly beneath you.\n\n"
    expect not send("ann", "n2").contains("tug")

    // The same row number isn't beneath her, since the other face is flipped.
    expect not send("bo", "n2").contains("tug")
    expect notices("ann") == ""
    _ = send("bo", "s5")
    expect notices("ann") == "* A tug: bo passes beneath you.\n\n"
    expect send("bo", "n").contains("You feel the tug of ann beneath you.")

    close("ann")
    expect not send("bo", "tug").contains("tug")
  })
}

test "a snail feels the one beneath her leave" {
  with_ann_and_bo(() => {
    _ = send("ann", each("e", "through"))
    expect notices("bo") == "* A tug: ann passes beneath you.\n\n"
  })
}

test "go crawls east on a tie, is felt on the way, and sews nothing" {
  with_server(() => {
    for name in ["ann", "bo", "cy", "di"] { hatch(name) }
    for name in ["cy", "di"] { _ = notices(name) }

    status = "You are at 270,2, running madder underneath, with 2,000 stitches on your spool."
    expect send("ann", "dip go 270,2").contains(status)
    expect notices("di") == "* A tug: ann passes beneath you.\n\n"
    expect notices("cy") == ""

    for line in ["x go 480,5", "x go 3,11", "x go 3,", "x go"] {
      expect send("ann", line) == "That goes like this: go ALONG[,ACROSS]\n\n"
    }

    expect send("ann", "look").contains(status)
    expect send("ann", "go 33").contains("at 33,2")
    expect send("guest", "go 33") == needs_a_snail
  })
}

test "look names five of the snails beneath her, and counts the rest" {
  with_ann_and_bo(() => {
    for name in ["cy", "di", "ed", "fay", "gil"] { hatch(name) }
    for name in ["cy", "di", "ed", "fay", "gil", "bo"] { _ = send(name, "go 270,5") }
    expect send("ann", "look")
      .ends_with("You feel the tug of bo and cy and di and ed and fay and 1 more beneath you.\n\n")
  })
}

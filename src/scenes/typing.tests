// What a snail may type, her mistakes, and leaving.
import server/scenarios { send_sigterm, write_bytes, write_bytes_until }
import /src/main { bare_linen, hatch, notices, send, too_long, with_ann_and_bo, with_server }

with scenarios

test "a command's short form gets just what its long one does" {
  with_ann_and_bo(() => {
    for line in ["x", "knot Hi"] { _ = send("ann", line) }
    for (short, long) in [
      ("l", "look"),
      ("", "look"),
      ("look at me", "look"),
      ("p", "peek"),
      ("f", "feel"),
      ("r", "read"),
      ("?", "help"),
    ] {
      expect send("ann", short) == send("ann", long)
    }

    expect send("ann", "d e")
      .contains("You are at 31,5, running madder underneath, with 1,997 stitches on your spool.")
    _ = send("ann", "n2 snip")
    expect send("ann", "p")
      .ends_with("This is the other face, half a lap away. You're under 271,7.\n\n")
  })
}

test "a command that has nothing to show or lacks a word says so, and changes nothing" {
  with_ann_and_bo(() => {
    expect send("ann", "motifs") == "No motif has been named yet.\n\n"
    expect send("ann", "motif") == "That goes like this: motif NUMBER\n\n"
    expect send("ann", "motifs all") == "That goes like this: motifs [NUMBER]\n\n"
    expect send("ann", "e dye")
      == "The dyes are madder, saffron, woad, fern, plum, rose, oak, ivory, celadon, honey, "
        + "bracken, dusk.\n\n"
    expect send("ann", "look")
      .contains("You are at 30,5, trailing madder on top, with 2,000 stitches on your spool.")
  })
}

test "a snail's typing mistakes don't end her connection, and quit does" {
  with_server(() => {
    hatch("ann")
    expect send("ann", "lokk").contains("no such command")
    expect send("ann", "e ".repeat(600)) == too_long
    expect send("ann", "look".pad_end(1025)) == too_long
    expect send("ann", "look".pad_end(1024)).contains("at 30,5")
    expect send("ann", "look").contains("at 30,5")
    expect send("ann", "hatch bo lettuce leaf").contains("already a snail")
    expect write_bytes("ann", "QUIT\r\n", 2s).is_closed()
  })
}

test "all of a line that's too long is skipped, and none of the next" {
  with_server(() => {
    hatch("ann")
    line = "x".repeat(each(1025, 2047, 2048, 2049, 100_000)) + each("\n", "\r\n")
    replies = write_bytes_until("ann", "{line}feel\n", 2s, reply => {
      reply.bytes().utf8_lossy().count("\n\n") == 2
    })

    expect replies.bytes() == too_long + bare_linen
  })
}

test "a snail is told why her connection ends, whether she quits or the server stops" {
  with_ann_and_bo(() => {
    _ = notices("bo")
    farewell = write_bytes("bo", "quit now\n", 2s)
    expect farewell.bytes() == "You draw into your shell. The ribbon will keep.\n\n"
    expect farewell.is_closed()

    _ = notices("ann")
    send_sigterm()
    goodbye = write_bytes("ann", "", 1s)
    expect goodbye.bytes() == "The ribbon is being put away for now.\n\n" and goodbye.is_closed()
  })
}

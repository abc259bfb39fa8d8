// The limit on lines: what each line costs, and who shares a limit.
import net
import server/scenarios { checkpoint, write_bytes, write_bytes_until }
import /src/main { bare_linen, hatch, rename, send, time_to_answer, with_flags, with_server }

with scenarios

test "a flood of lines is slowed, and every one is answered" {
  with_server(() => {
    hatch("ann")
    since = checkpoint()
    replies = write_bytes_until("ann", "feel\n".repeat(250), 1m, reply => {
      reply.bytes().utf8_lossy().count("Bare linen.") == 250
    })

    expect replies.bytes() == bare_linen.repeat(250)
    expect 4_000 <= checkpoint().at - since.at <= 6_000
  })
}

test "a flood of lines that are too long is slowed" {
  with_server(() => {
    hatch("ann")
    expect 4s <= time_to_answer("x".repeat(1025), 250) <= 6s
  })
}

test "every line takes a turn, however it's answered" {
  with_server(() => {
    hatch("ann")
    line = each("", "tug", "n9", "lokk", "e 481", "motif 1", "wake bo lettuce leaf")
    expect 4s <= time_to_answer(line.pad_end(each(0, 1025)), 250) <= 6s
  })
}

test "lines that sew and unpick lap after lap are slowed" {
  with_server(() => {
    hatch("ann")
    expect time_to_answer("e480 unpick480 ".repeat(68), 4) >= 4s
  })
}

test "250 laps or 2,500 unpickings take as long as 250 lines, however they're packed" {
  with_server(() => {
    hatch("ann")
    work = each("e480 ", "w240 w240 ", "dip e480 ", "unpick ".repeat(10))
    per_line = each(1, 10)
    ending = each("", "n9")  // A line that's refused at its end has done the work too.
    expect 4s <= time_to_answer(work.repeat(per_line) + ending, 250 / per_line) <= 6s
  })
}

test "go takes as many turns as its crawl would" {
  with_server(() => {
    hatch("ann")
    laps = each("go 270 go 30 ", "through go 30 through go 30 ", "go 260,0 go 30,5 go 35 go 30 ")
    expect 4s <= time_to_answer(laps.repeat(10), 25) <= 6s
  })

  with_server(() => {
    hatch("ann")
    expect time_to_answer("go 31 go 30,6 ".repeat(70), 200) < 1s
  })
}

test "the longest line of honest embroidery takes one turn, and the longest crawl is answered" {
  with_server(() => {
    hatch("ann")
    embroidering = time_to_answer("e x ".repeat(256), 200)
    expect embroidering < 1s
    expect 20s <= embroidering + time_to_answer("e480 ".repeat(205).trim(), 1) <= 21s
  })
}

test "her limit on lines stays with her when she renames, and doesn't go with her old name" {
  with_server(() => {
    hatch("ann")
    expect time_to_answer("feel", 200) < 1s
    rename("ann", "rosa")
    expect 4s <= time_to_answer("feel", 50) <= 6s

    _ = send("heir", "hatch ann other words")
    expect write_bytes("heir", "feel\n".repeat(100), 1s).bytes() == bare_linen.repeat(100)
  })
}

test "guests at one address share the limit on lines" {
  with_server(() => {
    since = checkpoint()
    for guest in ["one", "two"] {
      _ = write_bytes_until(guest, "look\n".repeat(125), 1m, reply => {
        reply.bytes().utf8_lossy().count("You need a snail") == 125
      })
    }

    expect 4_000 <= checkpoint().at - since.at <= 6_000
  })
}

// Connects from another machine, sends the lines, and returns all that comes back.
fn visit_from(machine: Str, lines: Str) -> Text {
  scenarios.host(machine).run_function(() => {
    var replies = ""
    {
      socket = net.connect("server", 8090)
      socket.add("{lines}quit\n".bytes)
      while socket.next() is some(bytes) { replies.add(bytes.utf8_lossy()) }
    } catch e {
      panic("the visit failed: {e}")
    }

    replies
  })
}

test "one address doesn't use up another's hatchings or lines" {
  with_flags(["--listen", "0.0.0.0:8090"], () => {
    expect visit_from("busy", "hatch ann short\n".repeat(200)).count("Too many eggs") == 100

    since = checkpoint()
    replies = visit_from("quiet", "look\n".repeat(150) + "hatch bo lettuce leaf\n")
    expect replies.contains("Welcome, bo.") and checkpoint().at - since.at < 2_000
  })
}

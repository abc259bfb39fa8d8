// Hearing each piece of news just once.
import tasks
import server/scenarios
import /src/main {
  hatch, needs_a_snail, news, no_news, notices, restart, send, wake, with_ann_and_bo, with_server,
}

with scenarios

test "a snail wakes to her news until she has heard it, and can have it repeated" {
  with_ann_and_bo(() => {
    for line in ["x e x e x e x e x", "name a rose", "quit"] { _ = send("ann", line) }
    for line in ["snip s x e x e x e x", "name a heron", "knot Do you like it?"] {
      _ = send("bo", line)
    }

    restart()
    for connection in ["first", "second"] {
      expect wake(connection, "ann").ends_with("\nYou have news. Type: news\n\n")
    }

    lines: List<Text> = [
      "bo sewed 8 stitches by your work, the latest at 273,6, beneath 33,4.",
      `Motif 1, from lap 1: ann's "a rose" at 34 and bo's "a heron" at 274.`,
      "bo's knot at 273,6 says: Do you like it?",
    ]
    expect send("second", "news again") == no_news
    expect send("second", "news please") == "That goes like this: news [again]\n\n"
    expect news("second") == lines
    expect news("second") == ["No news."]

    restart()
    expect not wake("third", "ann").contains("news")
    expect send("third", "news again") == "{lines.join("\n")}\n\n"

    _ = wake("bo again", "bo")
    expect news("bo again") == ["No news."] and send("bo again", "news again") == no_news

    // It's word for word, whatever has happened since, and the new knot is still to be heard.
    for line in ["unpick 9 untie", "knot Sorry"] { _ = send("bo again", line) }
    expect send("third", "news again") == "{lines.join("\n")}\n\n"
    expect news("third") == ["bo's knot at 273,6 says: Sorry"]
    expect send("guest", "news again") == needs_a_snail
  })
}

test "a full reply's news goes on after a restart, and each snail hears her own" {
  with_server(() => {
    for name in ["ann", "bo", "cy"] { hatch(name) }
    for name in ["ann", "bo", "cy"] { _ = send(name, "e480") }

    var lines = news("ann")
    expect lines[..8].all(line => line.starts_with("bo sewed 60 stitches"))
    expect lines[0] == "bo sewed 60 stitches by your work, the latest at 270,5, beneath 30,5."
    expect lines[8..] == [
      "cy sewed 52 stitches by your work, the latest at 119,5, beneath 359,5.",
      "cy sewed 60 stitches by your work, the latest at 179,5, beneath 419,5.",
      "There's more news.",
    ]

    restart()
    for name in ["ann", "bo", "cy"] { _ = wake("{name} again", name) }
    lines = news("ann again")
    expect lines[..6].all(line => line.starts_with("cy sewed 60 stitches"))
    expect lines[6..] == ["cy sewed 8 stitches by your work, the latest at 67,5, beneath 307,5."]

    lines = news("bo again")
    expect lines.size == 8 and lines.all(line => line.starts_with("cy sewed 60 stitches"))
    expect news("cy again") == ["No news."]
    expect send("guest", "news") == needs_a_snail
  })
}

test "when snails sew and ask at once, each hears of every stitch once" {
  with_server(() => {
    for name in ["ann", "bo", "cy"] { hatch(name) }
    for name in ["ann", "bo"] { _ = send(name, "e480") }
    _ = news("ann")

    replies = simulate(only: [], () => {
      tasks.map(["ann", "bo", "cy"], name => {
        List.filled_by(3, _ => send(name, if name == "cy" { "e100" } else { "news" }))
      })
    })

    for index, name in ["ann", "bo"] {
      lines = (replies[index].join("") + send(name, "news")).lines()
      expect lines
          .filter_map(line => (try line.strip_prefix("cy sewed ")).cut(' ').0.to_int())
          .sum()
        == 300
    }
  })
}

test "a stitch that's sewn just as she asks is in that reply or the next" {
  with_ann_and_bo(() => {
    _ = send("ann", "x")
    replies = simulate(only: [], () => {
      tasks.map(["ann", "bo"], name => send(name, if name == "ann" { "news" } else { "/" }))
    })

    expect (replies[0] + send("ann", "news")).count("bo sewed 1 stitch ") == 1
  })
}

test "when she asks as she's being woken elsewhere, just one connection hears it" {
  with_ann_and_bo(() => {
    for name in ["ann", "bo"] { _ = send(name, "x") }
    replies = simulate(only: [], () => {
      tasks.map(
        [("ann", "news"), ("again", "wake ann lettuce leaf\nnews")],
        ((connection, lines)) => { send(connection, lines) + notices(connection) },
      )
    })

    expect replies.join("").count("bo sewed 2 stitches") == 1
  })
}

test "whatever fails as she asks, her news is still waiting or can be repeated, but not both" {
  with_ann_and_bo(() => {
    for name in ["ann", "bo"] { _ = send(name, "x") }
    reply = simulate(() => send("ann", "news"))

    restart()
    told = "bo sewed 2 stitches by your work, the latest at 270,5, beneath 30,5.\n\n"
    is_waiting = wake("back", "ann").contains("You have news")
    expect (send("back", "news again"), send("back", "news"))
      == if is_waiting { (no_news, told) } else { (told, no_news) }
    if reply.contains(told) { expect not is_waiting }
    if reply.contains("nothing was done") { expect is_waiting }
  })
}

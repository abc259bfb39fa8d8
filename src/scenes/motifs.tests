// Offering a name for a side, and answering it.
import tasks
import server/scenarios { power_loss, send_sigterm, start }
import /src/main { hatch, notices, restart, send, wake, with_ann_and_bo, with_server }

with scenarios

test "two snails name a motif, and it outlasts its thread and a power failure" {
  with_ann_and_bo(() => {
    _ = send("ann", "dip x e x e x e x")
    _ = send("bo", "n4 e4")
    expect send("ann", "name a rose").contains("once a snail on the other face")
    expect notices("bo").contains(`ann calls her side "a rose"`)
    expect send("bo", "look").contains(`ann calls her side "a rose"`)

    motif = send("bo", "name a heron")
    caption = `Motif 1, from lap 1: ann's "a rose" at 33 and bo's "a heron" at 273.`
    expect motif.contains("xxxx") and motif.contains(caption)
    expect notices("ann").contains(caption)
    expect send("ann", "unpick 9").contains(caption)

    restart()
    _ = wake("back", "ann")
    expect send("back", "motif 1") == motif
    expect send("back", "motifs") == "{caption}\n\n"
    expect send("back", "motif 2").contains("No motif has that number")
  })
}

test "every snail who's awake gets one notice of a new motif, but for the one who answered" {
  with_ann_and_bo(() => {
    hatch("cy")
    for name in ["ann", "bo"] { _ = send(name, "snip x e x e x e x") }
    _ = send("ann", "name a rose")
    reply = send("bo", "name a heron")

    caption = `Motif 1, from lap 1: ann's "a rose" at 33 and bo's "a heron" at 273.`
    for name in ["ann", "cy"] { expect notices(name) == "* Newly named! {caption}\n\n" }
    expect not (reply + notices("bo")).contains("Newly named")
  })
}

test "a motif's name can hold an apostrophe, but not a double quote" {
  with_ann_and_bo(() => {
    for name in ["ann", "bo"] { _ = send(name, "snip x e x e x e x") }
    expect send("ann", "name ann's rose").contains("once a snail on the other face")

    refusal = "A motif's name can't hold a double quote.\n\n"
    expect send("ann", `name x" at 1 and cy's "y`) == refusal
    expect send("bo", `name "heron"`) == refusal
    expect send("bo", "name a heron")
      .trim()
      .ends_with(`Motif 1, from lap 1: ann's "ann's rose" at 33 and bo's "a heron" at 273.`)
  })
}

test "when both name their sides at once, there's one motif" {
  with_ann_and_bo(() => {
    for name in ["ann", "bo"] { _ = send(name, "n4 e4") }
    _ = simulate(only: [], () => tasks.map(["ann", "bo"], name => send(name, "name a hook")))
    expect send("ann", "motifs").count("Motif") == 1
  })
}

test "a knot's note, an unanswered offer and a snail's choices survive a restart" {
  with_server(() => {
    hatch("ann")
    _ = send("ann", "n4 e4")
    _ = send("ann", "knot Is that a heron?")
    _ = send("ann", "name a hook")
    (choice, status) = each(("dip", "running fern underneath"), ("snip", "fern thread snipped"))
    sight = send("ann", "dye fern {choice} view letters")
    expect sight.contains(status) and sight.contains("mmmm")

    if each(true, false) { power_loss() } else { send_sigterm() }
    start([])
    _ = wake("back", "ann")
    expect send("back", "look") == sight
    expect send("back", "unroll").contains("mmmm")
    expect send("back", "read") == "ann's knot at 34,1 says: Is that a heron?\n\n"

    hatch("bo")
    expect send("bo", "n4 e4").contains(`ann calls her side "a hook"`)
    expect send("bo", "name an eye").contains(`ann's "a hook" at 34 and bo's "an eye" at 274`)
  })
}

test "whatever fails as a motif is named, either it's made or its offer still stands" {
  with_ann_and_bo(() => {
    for name in ["ann", "bo"] { _ = send(name, "n4 e4") }
    _ = send("ann", "name a hook")
    reply = simulate(() => send("bo", "name an eye"))

    restart()
    caption = `Motif 1, from lap 1: ann's "a hook" at 34 and bo's "an eye" at 274.`
    sight = wake("back", "bo")
    was_made = sight.contains(caption)
    expect sight.contains("waits for a name") == not was_made
    if reply.contains(caption) { expect was_made and send("back", "motif 1") == reply }
    if reply.contains("nothing was done") { expect not was_made }

    // Naming it again doesn't make a second one.
    _ = send("back", "name an eye")
    expect send("back", "motifs") == "{caption}\n\n"
  })
}

// A guest's connection, and hatching.
import tasks
import server/scenarios { wait, write_bytes }
import /src/main { hatch, needs_a_snail, restart, send, wake, with_server }

with scenarios

test "a guest is told what's wrong, and is dropped only for what's no command" {
  with_server(() => {
    expect send("guest", "look") == needs_a_snail
    expect send("guest", "hatch ann").contains("hatch NAME PASSWORD")
    expect send("guest", "hatch a1 lettuce leaf").contains("2 to 16 letters")
    expect send("guest", "hatch ann short").contains("8 characters")

    reply = write_bytes("guest", "EHLO there\nhatch ann lettuce leaf\n", 2s)
    expect reply.is_closed() and not reply.contains("Welcome")
  })
}

test "an idle guest is dropped after 5 minutes, and an idle snail isn't" {
  with_server(() => {
    hatch("ann")
    _ = send("guest", "help")
    wait(290s)
    expect not write_bytes("guest", "", 1s).is_closed()
    wait(20s)
    expect write_bytes("guest", "", 1s).is_closed()
    wait(20m)
    expect send("ann", "look").contains("at 30,5")
  })
}

test "when several hatch under one name at once, just one gets it" {
  with_server(() => {
    replies = simulate(only: [], () => {
      tasks.map_index(3, i => send("egg-{i}", "hatch ann lettuce leaf {i}"))
    })

    expect replies.count(reply => reply.contains("Welcome")) == 1
  })
}

test "an address may try to hatch 100 snails an hour, on any number of connections" {
  with_server(() => {
    for i in 0..99 {
      expect send("egg-{i % 2}", "hatch ann short").contains("8 characters")
    }

    hatch("ann")
    expect send("early", "hatch bo lettuce leaf").contains("Too many eggs")
    expect wake("back", "ann").contains("Welcome, ann.")

    wait(55m)
    expect send("still early", "hatch bo lettuce leaf").contains("Too many eggs")
    wait(10m)
    hatch("bo")
  })
}

test "whatever fails as a snail hatches, she wakes to her password or her name is still free" {
  with_server(() => {
    reply = simulate(() => send("egg", "hatch ann lettuce leaf"))

    restart()
    does_wake = wake("back", "ann").contains("Welcome, ann.")
    expect send("other", "hatch ann another one").contains("Welcome, ann.") == not does_wake
    if reply.contains("Welcome") { expect does_wake }
    if reply.contains("nothing was done") { expect not does_wake }
  })
}

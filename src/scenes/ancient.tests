// Old Selvage, and unrolling her earlier laps.
import server/scenarios { wait }
import /src/main { hatch, notices, restart, send, wake, with_flags, with_server }

with scenarios

test "at her usual pace, the ancient snail takes a step every 10 seconds" {
  with_flags(["--listen", "127.0.0.1:8090"], () => {
    hatch("ann")
    wait(65s)
    expect send("ann", "season").contains("is at 6,5")
  })
}

test "the ancient snail circles, is felt as she passes, and carries on after a restart" {
  with_server("1s", () => {
    hatch("ann")
    hatch("bo")
    _ = send("ann", "x")
    wait(40s)
    expect notices("ann") == "* Old Selvage glides by, smelling of celadon.\n\n"
    expect notices("bo").contains("tug: Old Selvage is beneath you.")

    wait(4m)
    restart()
    _ = wake("ann again", "ann")
    expect send("ann again", "feel").contains("ann's madder")

    wait(4m)
    expect notices("ann again").contains("Old Selvage begins her lap 2. It's spring.")
    expect send("ann again", "feel").contains("ann's celadon")
    expect send("ann again", "season").contains("on her lap 2")
  })
}

test "a guest unrolls an earlier lap as it was, after unpicking and a power failure" {
  with_server("100ms", () => {
    hatch("ann")
    _ = send("ann", "n x e3")
    expect send("guest", "unroll 1").contains("still on her first lap")
    then = send("guest", "unroll").lines()[..104].join("\n")
    expect then.count("x---") == 1 and then.count("*---") == 1

    wait(50s)
    _ = send("ann", "unpick 9")
    restart()
    expect send("later", "unroll 1").starts_with(then)
    expect send("later", "unroll 1 letters").count("mmmm") == 2
    expect not send("later", "unroll").contains("---")
    expect send("later", "unroll 2").contains("has finished laps 1 to 1")
  })
}

test "whatever fails as the ancient snail finishes a lap, that lap can be unrolled" {
  set_time_limit(120s)
  with_server("300ms", () => {
    hatch("ann")
    _ = send("ann", "e3")
    wait(140s)
    while not send("ann", "season").contains("is at 479") {}
    simulate(() => wait(400ms))

    wait(3s)
    expect send("guest", "unroll 1").count("---") == 2
  })
}

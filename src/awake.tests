with Awake = new()

test "a client that's 32 notices behind misses the later ones, until it catches up" {
  session = begin("ann")
  deliver(List.filled_by(40, i => Notice { to: "ann", text: "{i}" }))
  expect session.take_notices() == List.filled_by(32, i => "{i}")

  deliver([Notice { to: "ann", text: "again" }, Notice { to: "bo", text: "not hers" }])
  expect session.take_notices() == ["again"]
}

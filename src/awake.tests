with Awake = new()

test "a client that's 32 notices behind misses the later ones, until it catches up" {
  session = arrive().session("ann")
  expect session.take_over()
  deliver(List.filled_by(40, i => Notice { to: "ann", text: "{i}" }))
  expect session.take_notices() == List.filled_by(32, i => "{i}")

  deliver([Notice { to: "ann", text: "again" }, Notice { to: "bo", text: "not hers" }])
  expect session.take_notices() == ["again"]
}

test "a session that's displaced is sent no more notices, and the new one starts with none" {
  first = arrive().session("ann")
  expect first.take_over()
  deliver([Notice { to: "ann", text: "before" }])
  second = arrive().session("ann")
  expect second.take_over()
  deliver([Notice { to: "ann", text: "after" }])

  expect first.is_displaced() and not first.has_notices() and first.take_notices() == []
  expect second.has_notices() and second.take_notices() == ["after"]
}

test "a wake that was held up doesn't take her from a later one, even if that has ended" {
  held_up = arrive()
  later = arrive().session("ann")
  expect later.take_over()
  if each(true, false) { Awake.end("ann", later.id) }

  earlier = held_up.session("ann")
  expect earlier.take_over()
  expect earlier.is_displaced() and earlier.hold() is none
}

// For the scripts in which a crowd fills the built server's memory.
import net
import ./harness { check, check_exactly, Client, connect }
import ./names { scattered_name }

pub const whole_spool = "e480 n e480 n e480 n e480 n e80"

const loom_is_stuck = "The loom is stuck, and nothing was done. Try again later."
const try_later = "She can't be woken just now. Try again in a little while."

// An address may hatch only 100 an hour, so each hundred of a crowd has one of its own.
pub fn address_of(number: Int) -> u8 { u8(2 + number / 100) }

// Returns none if she's told to try later.
pub fn try_to_wake(port: net.Port, number: Int) -> Client? {
  var client = connect(port, address_of(number))
  reply = client.ask("wake {scattered_name(number)} lettuce leaf")
  if reply == try_later { return none }
  check(reply, "Welcome")
  client
}

pub fn wake(port: net.Port, number: Int) -> Client {
  try_to_wake(port, number) else panic("snail {number} was told to try later")
}

// Each snail of a crowd that has hatched wakes and sews her whole spool, until one is refused.
pub fn fill_memory(port: net.Port, crowd_size: Size) {
  for number in 0..crowd_size {
    var client = wake(port, number)
    if client.ask(whole_spool) == loom_is_stuck { return }
  }

  panic("the memory never filled")
}

// Each line has to be answered, and one that's refused has to change nothing.
pub fn try_each_line(edit client: Client) {
  for line in [
    "peek", "feel", "read", "unroll color", "news", "name a hem", "knot Hi", "snip e480",
    "unpick 1", "unpick 480 n9", "unpick 480",
  ] {
    before = client.ask("look")
    if client.ask(line) == loom_is_stuck { check_exactly(client.ask("look"), before) }
  }
}

// The built server gets the least memory that it will start in. Once that's full, there's no room
// to carry out some lines at all, and each still has to be answered in words.
import net
import settings
import ./harness {
  check, check_exactly, Client, connect_for, loom_is_stuck, start_server, stop_server,
}
import ./names { scattered_name }

const crowd_size = 200
const try_later = "She can't be woken just now. Try again in a little while."

pub const spool = "e480 n e480 n e480 n e480 n e80"

// Returns none if she's told to try later.
pub fn wake(port: net.Port, number: Int) -> Client? {
  var client = connect_for(port, number)
  reply = client.ask("wake {scattered_name(number)} lettuce leaf")
  if reply == try_later { return none }
  check(reply, "Welcome")
  client
}

// A line that's refused has to change nothing.
pub fn try_each_line(edit client: Client) {
  for line in [
    "peek", "feel", "read", "unroll color", "news", "name a hem", "knot Hi", "snip e480",
    "unpick 1", "unpick 480 n9", "unpick 480",
  ] {
    before = client.ask("look")
    if client.ask(line) == loom_is_stuck { check_exactly(client.ask("look"), before) }
  }
}

fn fill_memory(port: net.Port) {
  // The server remembers a password that has matched, so waking her again needs no room for a hash.
  for number in 0..crowd_size {
    var client = connect_for(port, number)
    check(client.ask("hatch {scattered_name(number)} lettuce leaf"), "Welcome")
    if wake(port, number) is none { panic("nothing has been sewn yet") }
  }

  for number in 0..crowd_size {
    var client = wake(port, number) else panic("her password was remembered")
    if client.ask(spool) == loom_is_stuck { return }
  }

  panic("the memory never filled")
}

fn main() {
  port = settings.port("PORT") else panic("PORT isn't set")
  server = start_server(port, "1h", memory: "32M")
  fill_memory(port)
  var client = wake(port, 0) else panic("her password was remembered")
  try_each_line(edit client)
  stop_server(server)
}

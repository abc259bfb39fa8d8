// The built server gets the least memory that it will start in. Once that's full, there's no room
// to carry out some lines at all, and each still has to be answered in words.
import settings
import ./harness { hatch, start_server, stop_server }
import ./memory { address_of, fill_memory, try_each_line, wake }

const crowd_size = 200

fn main() {
  port = settings.port("PORT") else panic("PORT isn't set")
  server = start_server(port, "1h", memory: "32M")

  // The server remembers a password that has matched, so waking her again needs no room for a hash.
  for number in 0..crowd_size {
    _stays_connected = hatch(port, number, address_of(number))
    _ = wake(port, number)
  }

  fill_memory(port, crowd_size)
  var client = wake(port, 0)
  try_each_line(edit client)
  stop_server(server)
}

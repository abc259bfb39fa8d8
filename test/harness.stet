// Starts the built server, whose path is in PROGRAM, and talks to it.
import exec
import net
import sockets { Sockets }
import ./names { scattered_name }

pub type Client { socket: net.Conn, unread: Text = "" }

// Returns the next reply, and skips notices. Each ends with a blank line.
pub fn Client.reply(edit self) -> Text {
  loop {
    while not @unread.contains("\n\n") {
      @unread.add((@socket.next() else panic("the server hung up")).utf8_lossy())
    }

    (first, rest) = @unread.cut_text("\n\n")
    reply: Text = first
    @unread = rest else ""
    if not reply.starts_with("* ") { return reply }
  }
}

pub fn Client.send(self, line: Str) { @socket.add("{line}\n".bytes) }

pub fn Client.ask(edit self, line: Str) -> Text {
  @send(line)
  @reply()
}

pub fn check(reply: Str, expected: Str) {
  if not reply.contains(expected) { panic("expected {expected}, but got {reply}") }
}

pub fn check_exactly(reply: Str, expected: Str) {
  if reply != expected { panic("expected just {expected}, but got {reply}") }
}

// Each number is another loopback address.
pub fn connect(port: net.Port, address: u8 = 1) -> Client {
  :ok(socket) = Sockets.open(:ipv4) else panic("there's no socket")
  if Sockets.bind(socket, net.any_host("127.0.0.{address}"), 0) is not :done
      or Sockets.connect(socket, "127.0.0.1", port) is not :connected {
    panic("it couldn't connect")
  }

  var client = Client { socket }
  check(client.reply(), "ENDLESS HEM")
  client
}

pub fn start_server(
  port: net.Port,
  pace: Str,
  data: Str = "data",
  memory: Literal? = none,
) -> exec.Child {
  program = Env.get("PROGRAM") else panic("PROGRAM isn't set")
  command =
    exec.any_program(program, ["--listen", "127.0.0.1:{port}", "--pace", pace, "--data", data])
  var options = exec.Start { output: :pipe, error: :inherit }
  if memory is some(limit) {
    options.settings.push(exec.EnvVar { name: "STET_MEMORY", value: "{limit}" })
  }

  :started(server) = exec.start(command, options) else panic("the server didn't start")
  if Exec.stream(server, :output)?.next() is none { panic("the server didn't start") }
  server
}

pub fn stop_server(take server: exec.Child) {
  if exec.stop(server, :term, 10s) is not :exited(0) { panic("it didn't stop cleanly") }
}

// Hatches one snail of a crowd.
pub fn hatch(port: net.Port, number: Size, address: u8 = 1) -> Client {
  var client = connect(port, address)
  check(client.ask("hatch {scattered_name(number)} lettuce leaf"), "Welcome")
  client
}

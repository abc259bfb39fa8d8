// Handles one connection, first as a guest's and then as a snail's.
import error
import net
import tasks
import server/account
import server/listener
import ./awake
import ./commands
import ./failures { contained, explain }
import ./help
import ./line_limit { count_turns, wait_for_turn }
import ./protocol { max_line_size, Request }
import ./refusal { Refusal }
import ./sign_in
import ./snail_id { SnailId }
import ./world

pub const options: listener.Options = listener.Options {
  idle_timeout: 5m,
  request_read_timeout: 5m,
  shutdown_timeout: 4s,
  files_per_connection: 0,
  memory_per_connection: 256 << 10,
  limits: tasks.Limits { cpu: :per_slice(10s), memory: account.hash_memory_bytes + (16 << 20) },
}

const too_long = "That line is too long, so none of it was done."
const farewell = "You draw into your shell. The ribbon will keep."
const try_later = "She can't be woken just now. Try again in a little while."

// What a snail has typed.
type Line = request(Request) | unreadable(why: Text)

// What to do after a line.
type Next = reply(Text) | close(Text) | become(SnailId)

pub fn handle_connection(edit connection: listener.Connection) {
  say(edit connection, help.greeting)
  (session, first_reply) = serve_guest(edit connection) else return
  say(edit connection, first_reply)
  serve_snail(edit connection, session)
}

// Returns a snail's session and her welcome, or none if the guest is leaving.
fn serve_guest(edit connection: listener.Connection) -> (awake.Session, Text)? {
  // Her welcome is worked out only once her earlier connections can change nothing more.
  claim before commands.welcome(_) { last awake.Session.take_over returned true }

  loop {
    connection.mark_idle()
    line = connection.read_line(max_line_size)
    arrival = awake.arrive()
    wait_for_turn(edit connection, "guest {connection.source()}", () => true)
    next = answer_guest(connection, protocol.parse(line)) catch e {
      match e {
        // This may be some other protocol, whose later lines mustn't run as commands.
        Refusal(:unknown_word) => Next.close("That's no command. Connect again, and try: help")
        Refusal(refusal) => :reply(refusal.message())
        error.Error(failure) => :reply(explain(failure))
      }
    }

    match next {
      :reply(text) => say(edit connection, text)
      :close(text) => {
        say(edit connection, text)
        return none
      }
      :become(id) => {
        session = arrival.session(id)
        if session.take_over() and welcome(id) is some(text) { return (session, text) }
        _ = take session
        say(edit connection, try_later)
      }
    }
  }
}

// Returns none if there's no room to work it out.
fn welcome(id: SnailId) -> Text? {
  contained(() => commands.welcome(id)) catch failure {
    Log.line("a snail couldn't be woken: {failure}")
    none
  }
}

fn answer_guest(connection: listener.Connection, request: Request) -> Next {
  match request {
    :hatch(name, password) => :become(sign_in.hatch(connection, name, password))
    :wake(name, password) => match sign_in.wake(connection, name, password) {
      :woken(id) => :become(id)
      :wrong_password => :close("No snail wakes to that name and password.")
      :try_later => :reply(try_later)
    }
    :unroll(unrolling) => :reply(contained(() => commands.unroll(unrolling, :plain)))
    :help => :reply(help.commands)
    :quit => :close(farewell)
    else => fail Refusal.not_awake
  }
}

fn serve_snail(edit connection: listener.Connection, session: awake.Session) {
  // A connection acts for a snail only if she's still its own once it has waited its turn.
  claim before commands.answer(_, _) {
    (last awake.Awake.hold returned true)
      and after wait_for_turn returned _ { awake.Awake.hold returned true }
  }

  connection.idle_timeout = forever  // A snail may just sit. TCP keepalive drops a dead client.
  loop {
    if session.is_displaced() {
      return say(edit connection, "Your snail has been woken somewhere else.")
    }

    for notice in session.take_notices() { say(edit connection, "* {notice}") }

    connection.mark_idle()
    line = read_line_or_notices(edit connection, session) else continue
    turns = if line is :request(request) { count_turns(session.snail, request) } else { 1 }
    for _ in 0..turns {
      wait_for_turn(edit connection, Str(session.snail), () => not session.is_displaced())
    }

    match answer_snail(session, line) {
      some(reply) => say(edit connection, reply)
      none => if not session.is_displaced() { return say(edit connection, farewell) }
    }
  }
}

// Returns none if there are notices to send first.
fn read_line_or_notices(edit connection: listener.Connection, session: awake.Session) -> Line? {
  arrived = connection.read_line_or(
    max_line_size,
    awake.bell_of(session.snail),
    () => session.has_notices() or session.is_displaced(),
  ) catch :too_long {
    skip_long_line(edit connection, session)
    return :unreadable(too_long)
  }

  bytes = try arrived
  request = protocol.parse(bytes) catch refusal { return :unreadable(refusal.message()) }
  :request(request)
}

// Unlike `connection.skip_line`, this stops waiting for the line's end if she wakes elsewhere.
fn skip_long_line(edit connection: listener.Connection, session: awake.Session) {
  loop {
    connection.skip(max_line_size)
    _ = connection.read_line_or(
      max_line_size,
      awake.bell_of(session.snail),
      () => session.is_displaced(),
    ) catch :too_long {
      continue
    }

    return
  }
}

// Returns none if the player is leaving, or if the line is dropped since she has woken elsewhere.
fn answer_snail(session: awake.Session, line: Line) -> Text? {
  _hold = try session.hold()
  request = match line {
    :unreadable(why) => return why
    :request(request) => request
  }

  session.until_displaced(() => contained(() => commands.answer(session.snail, request))) catch e {
    match e {
      Refusal(refusal) => refusal.message()
      error.Error(failure) => {
        if failure.had_no_effect() and session.is_displaced() { return none }

        // A save that was cut short may yet reach the disk, and mustn't do so after the hold ends.
        if not failure.had_no_effect() { world.wait_for_saves(session.snail) }
        explain(failure)
      }
    }
  }
}

// A blank line follows each reply.
fn say(edit connection: listener.Connection, text: Str) { connection.send("{text}\n\n") }

pub fn send_goodbye(socket: net.Conn, reason: listener.EndReason) {
  match reason {
    :full => _ = Net.write(socket, "The ribbon is crowded. Try again later.\n\n")
    :draining => _ = Net.write(socket, "The ribbon is being put away for now.\n\n")
    :too_long => _ = Net.write(socket, "{too_long}\n\n")
    :idle | :stopped(_) | :closed | :aborted => {}
  }
}

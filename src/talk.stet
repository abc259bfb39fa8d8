// Handles one connection, first as a guest's and then as a snail's.
//
// It can end in three ways:
// - A guest's line is answered with `:close`.
// - `serve_snail` returns an `Ending`, and she's sent its `last_words`.
// - The listener ends it, such as when the client hangs up, and calls `send_goodbye`.
import error
import net
import tasks
import server/account
import server/listener
import ./awake
import ./commands
import ./failures { contained, explain }
import ./help
import ./line_limit { count_turns, wait_for_turn }
import ./protocol { max_line_size, Request }
import ./refusal { Refusal }
import ./sign_in
import ./snail_id { SnailId }
import ./world

pub const options: listener.Options = listener.Options {
  idle_timeout: 5m,
  request_read_timeout: 5m,
  shutdown_timeout: 4s,
  files_per_connection: 0,
  memory_per_connection: 256 << 10,
  limits: tasks.Limits { cpu: :per_slice(10s), memory: account.hash_memory_bytes + (16 << 20) },
}

const too_long = "That line is too long, so none of it was done."
const farewell = "You draw into your shell. The ribbon will keep."
const try_later = "She can't be woken just now. Try again in a little while."

// What a snail has typed.
type Line = request(Request) | unreadable(why: Text)

// What to do after a guest's line, and after a snail's.
type GuestNext = reply(Text) | close(Text) | become(SnailId)
type SnailNext = reply(Text) | end(Ending)

// Why the server hangs up on a snail.
type Ending =
  | quit       // She asked to leave.
  | displaced  // She has been woken on another connection.
  | canceled   // The listener canceled her line partway, as it may when the server stops.

table last_words(ending: Ending) -> Str {
  :quit or :canceled => farewell
  :displaced         => "Your snail has been woken somewhere else."
}

pub fn handle_connection(edit connection: listener.Connection) {
  say(edit connection, help.greeting)
  (session, welcome) = serve_guest(edit connection) else return
  say(edit connection, welcome)
  ending = serve_snail(edit connection, session)
  say(edit connection, last_words(ending))
}

// Returns a snail's session and her welcome, or none if the guest is leaving.
fn serve_guest(edit connection: listener.Connection) -> (awake.Session, Text)? {
  // Her welcome is worked out only once her earlier connections can change nothing more.
  claim before commands.welcome(_) { last awake.Session.take_over returned true }

  loop {
    connection.mark_idle()
    line = connection.read_line(max_line_size)
    arrival = awake.arrive()
    wait_for_turn(edit connection, "guest {connection.source()}", () => true)
    next = answer_guest(connection, protocol.parse(line)) catch e {
      match e {
        // This may be some other protocol, whose later lines mustn't run as commands.
        Refusal(:unknown_word) => GuestNext.close("That's no command. Connect again, and try: help")
        Refusal(refusal) => :reply(refusal.message())
        error.Error(failure) => :reply(explain(failure))
      }
    }

    match next {
      :reply(text) => say(edit connection, text)
      :close(text) => {
        say(edit connection, text)
        return none
      }
      :become(id) => {
        session = arrival.session(id)
        if admit(session) is some(welcome) { return (session, welcome) }
        _ = take session
        say(edit connection, try_later)
      }
    }
  }
}

// Takes the snail over, and returns her welcome. Returns none if her earlier line is stuck on its
// way to the disk, or if there's no room to work the welcome out.
fn admit(session: awake.Session) -> Text? {
  if not session.take_over() { return none }
  contained(() => commands.welcome(session.snail)) catch failure {
    Log.line("a snail couldn't be woken: {failure}")
    none
  }
}

fn answer_guest(connection: listener.Connection, request: Request) -> GuestNext {
  match request {
    :hatch(name, password) => :become(sign_in.hatch(connection, name, password))
    :wake(name, password) => match sign_in.wake(connection, name, password) {
      :woken(id) => :become(id)
      :wrong_password => :close("No snail wakes to that name and password.")
      :try_later => :reply(try_later)
    }
    :unroll(unrolling) => :reply(contained(() => commands.unroll(unrolling, :plain)))
    :help => :reply(help.commands)
    :quit => :close(farewell)
    else => fail Refusal.not_awake
  }
}

fn serve_snail(edit connection: listener.Connection, session: awake.Session) -> Ending {
  // A connection acts for a snail only if she's still its own once it has waited its turn.
  claim before commands.answer(_, _) {
    (last awake.Awake.hold returned true)
      and after wait_for_turn returned _ { awake.Awake.hold returned true }
  }

  connection.idle_timeout = forever  // A snail may just sit. TCP keepalive drops a dead client.
  loop {
    if session.is_displaced() { return :displaced }
    for notice in session.take_notices() { say(edit connection, "* {notice}") }

    connection.mark_idle()
    line = read_line_or_notices(edit connection, session) else continue
    turns = if line is :request(request) { count_turns(session.snail, request) } else { 1 }
    for _ in 0..turns {
      wait_for_turn(edit connection, Str(session.snail), () => not session.is_displaced())
    }

    match answer_snail(session, line) {
      :reply(text) => say(edit connection, text)
      :end(ending) => return ending
    }
  }
}

// Returns none if there are notices to send first, or if the session has been displaced.
fn read_line_or_notices(edit connection: listener.Connection, session: awake.Session) -> Line? {
  arrived = connection.read_line_or(
    max_line_size,
    awake.bell_of(session.snail),
    () => session.has_notices() or session.is_displaced(),
  ) catch :too_long {
    skip_long_line(edit connection, session)
    return :unreadable(too_long)
  }

  bytes = try arrived
  request = protocol.parse(bytes) catch refusal { return :unreadable(refusal.message()) }
  :request(request)
}

// Unlike `connection.skip_line`, this stops waiting for the line's end if she wakes elsewhere.
fn skip_long_line(edit connection: listener.Connection, session: awake.Session) {
  loop {
    connection.skip(max_line_size)
    _ = connection.read_line_or(
      max_line_size,
      awake.bell_of(session.snail),
      () => session.is_displaced(),
    ) catch :too_long {
      continue
    }

    return
  }
}

fn answer_snail(session: awake.Session, line: Line) -> SnailNext {
  _hold = session.hold() else return :end(:displaced)
  request = match line {
    :unreadable(why) => return :reply(why)
    :request(request) => request
  }

  answer = session.until_displaced(() => {
    contained(() => commands.answer(session.snail, request))
  }) catch e {
    return match e {
      Refusal(refusal) => :reply(refusal.message())
      error.Error(failure) => after_failure(session, failure)
    }
  }

  after_answer(answer, session.is_displaced())
}

// A line that was carried out gets its reply, even if she has woken elsewhere meanwhile.
table after_answer(answer: commands.Answer, is_displaced: Bool) -> SnailNext {
  :reply(text)      | _     => :reply(text)
  :quit or :cut_off | true  => :end(:displaced)
  :quit             | false => :end(:quit)
  :cut_off          | false => :end(:canceled)
}

// Waking her elsewhere cancels a line's waits, which can make it fail. If it had done nothing by
// then, it's dropped with no reply.
fn after_failure(session: awake.Session, failure: error.Error) -> SnailNext {
  if failure.had_no_effect() and session.is_displaced() { return :end(:displaced) }

  // A save that was cut short may yet reach the disk, and mustn't do so after the hold ends.
  if not failure.had_no_effect() { world.wait_for_saves(session.snail) }
  :reply(explain(failure))
}

// A blank line follows each reply.
fn say(edit connection: listener.Connection, text: Str) { connection.send("{text}\n\n") }

pub fn send_goodbye(socket: net.Conn, reason: listener.EndReason) {
  match reason {
    :full => _ = Net.write(socket, "The ribbon is crowded. Try again later.\n\n")
    :draining => _ = Net.write(socket, "The ribbon is being put away for now.\n\n")
    :too_long => _ = Net.write(socket, "{too_long}\n\n")
    :idle | :stopped(_) | :closed | :aborted => {}
  }
}

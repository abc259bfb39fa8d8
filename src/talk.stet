// Handles one connection, first as a guest's and then as a snail's.
import error
import net
import tasks
import server/account
import server/listener
import server/rate
import ./awake
import ./commands
import ./help
import ./protocol { max_line_size, Request }
import ./refusal { Refusal }
import ./sign_in
import ./snail
import ./snail_id { SnailId }
import ./ribbon
import ./world { database }

pub const options: listener.Options = listener.Options {
  idle_timeout: 5m,
  request_read_timeout: 5m,
  shutdown_timeout: 4s,
  files_per_connection: 0,
  memory_per_connection: 256 << 10,
  limits: tasks.Limits { cpu: :per_slice(10s), memory: account.hash_memory_bytes + (16 << 20) },
}

// A faster client is made to wait, so that it can't hog the loom or flood a neighbor with tugs.
const line_rate = rate.Rate { name: "lines", n: 10, per: 1s, burst: 200 }

const too_long = "That line is too long, so none of it was done."
const farewell = "You draw into your shell. The ribbon will keep."

// What a snail has typed.
type Line = request(Request) | unreadable(why: Text)

// What to do after a line.
type Next = reply(Text) | close(Text) | become(SnailId)

pub fn handle_connection(edit connection: listener.Connection) {
  say(edit connection, help.greeting)
  loop {
    connection.mark_idle()
    line = connection.read_line(max_line_size)
    wait_for_turn(edit connection, "guest {connection.source()}")
    next = answer_guest(connection, protocol.parse(line)) catch e {
      match e {
        // This may be some other protocol, whose later lines mustn't run as commands.
        Refusal(:unknown_word) => Next.close("That's no command. Connect again, and try: help")
        Refusal(refusal) => :reply(refusal.message())
        error.Error(failure) => :reply(explain(failure))
      }
    }

    match next {
      :reply(text) => say(edit connection, text)
      :close(text) => return say(edit connection, text)
      :become(id) => return serve_snail(edit connection, id)
    }
  }
}

fn answer_guest(connection: listener.Connection, request: Request) -> Next {
  match request {
    :hatch(name, password) => :become(sign_in.hatch(connection, name, password))
    :wake(name, password) => match sign_in.wake(connection, name, password) {
      :woken(id) => :become(id)
      :wrong_password => :close("No snail wakes to that name and password.")
      :try_later => :reply("She can't be woken just now. Try again in a little while.")
    }
    :unroll(unrolling) => :reply(commands.unroll(unrolling, :plain))
    :help => :reply(help.commands)
    :quit => :close(farewell)
    else => fail Refusal.not_awake
  }
}

fn serve_snail(edit connection: listener.Connection, id: SnailId) {
  // A connection acts for a snail only if she's still its own once it has waited its turn.
  claim before commands.answer(_, _) {
    (last awake.Session.is_current returned true)
      and after wait_for_turn returned _ { awake.Session.is_current returned true }
  }

  session = awake.begin(id)
  connection.idle_timeout = forever  // A snail may just sit. TCP keepalive drops a dead client.
  say(edit connection, commands.welcome(id))
  loop {
    notices = session.take_notices()
      else return say(edit connection, "Your snail has been woken somewhere else.")
    for notice in notices { say(edit connection, "* {notice}") }

    connection.mark_idle()
    line = read_line_or_notices(edit connection, session) else continue
    for _ in 0..line.turns(id) { wait_for_turn(edit connection, Str(id)) }
    if not session.is_current() { continue }
    reply = answer_snail(id, line) else return say(edit connection, farewell)
    say(edit connection, reply)
  }
}

// Returns none if there are notices to send first.
fn read_line_or_notices(edit connection: listener.Connection, session: awake.Session) -> Line? {
  arrived = connection.read_line_or(
    max_line_size,
    session.notice_key(),
    () => session.has_notices(),
  ) catch :too_long {
    connection.skip_line()
    return :unreadable(too_long)
  }

  bytes = try arrived
  request = protocol.parse(bytes) catch refusal { return :unreadable(refusal.message()) }
  :request(request)
}

// Returns none if the player is leaving.
fn answer_snail(id: SnailId, line: Line) -> Text? {
  match line {
    :unreadable(why) => why
    :request(request) => commands.answer(id, request) catch e {
      match e {
        Refusal(refusal) => refusal.message()
        error.Error(failure) => explain(failure)
      }
    }
  }
}

// A line takes a turn for each lap's worth of work in it, since one can hold hundreds of laps.
fn Line.turns(self, id: SnailId) -> Int {
  :request(:moves(moves)) = self else return 1
  crawling = snail.count_steps(database.state().spot_of(id), moves)

  // Each one looks through all of her stitches.
  unpicking = moves.count(move => move is :unpick(_)) * (ribbon.lap / 10)
  max((crawling + unpicking) / ribbon.lap, 1)
}

fn wait_for_turn(edit connection: listener.Connection, who: Str) {
  while not rate.spend(line_rate, who, 1) {
    connection.flush()
    if tasks.sleep(100ms) is not :woke { fail listener.EndReason.aborted }
  }
}

fn explain(failure: error.Error) -> Text {
  Log.line("a command failed: {failure}")
  if failure.had_no_effect() {
    return "The loom is stuck, and nothing was done. Try again later."
  }

  "The loom is stuck, and that may or may not have been done. Look before you try again."
}

// A blank line follows each reply.
fn say(edit connection: listener.Connection, text: Str) { connection.send("{text}\n\n") }

pub fn send_goodbye(socket: net.Conn, reason: listener.EndReason) {
  match reason {
    :full => _ = Net.write(socket, "The ribbon is crowded. Try again later.\n\n")
    :draining => _ = Net.write(socket, "The ribbon is being put away for now.\n\n")
    :too_long => _ = Net.write(socket, "{too_long}\n\n")
    :idle | :stopped(_) | :closed | :aborted => {}
  }
}

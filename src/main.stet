// hem --listen HOST:PORT [--data DIR] [--pace DURATION]
//
// The Snails' Endless Hem. README.md says how to play.
import cli
import net
import system
import tasks
import server/account
import server/listener
import server/saved_state
import server/saved_state_disk
import ./awake { Awake }
import ./rounds
import ./talk
import ./world { database, store_options }

// No command can get around the rules about who may change what.
claim never uses saved_state.Database.change except [world.save_for_one, world.save_ancient_step]

type Pace = Duration where it >= 1ms

data Options is cli.Cli {
  listen: net.Address,  // where players connect
  data: cli.File?,      // the folder that holds the ribbon (data by default)
  pace: Pace = 10s,     // how long the ancient snail takes over each step
}

fn serve(options: Options) {
  address = options.listen
  has_listened = listener.serve(
    address.host,
    address.port,
    talk.options,
    port => Console.line("listening on {address.line_with_port(port)}"),
    connection => talk.handle_connection(edit connection),
    talk.send_goodbye,
    background: () => rounds.run(options.pace),
  )
  if not has_listened { tasks.quit(1) }
}

fn main() {
  system.private_file_modes()
  options = cli.read<Options>("hem")
  account.reserve_hash_memory()
  folder: Path = options.data?.path() else "data"
  with saved_state.Store = saved_state_disk.open_in(database, folder, store_options) {
    with account.LoginCache = account.MemoryLoginCache.new(), Awake = awake.new() {
      database.upkeep().run(() => serve(options))
    }
  }
}

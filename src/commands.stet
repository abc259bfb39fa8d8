// Carries out a signed-in snail's requests. A change gets its reply only once it's on disk.
import server/rules
import server/store
import ./awake
import ./help
import ./picture { Lens }
import ./protocol { Request, Unrolling }
import ./refusal { Refusal }
import ./ribbon { Spot }
import ./snail { Move, Name }
import ./view
import ./world { database }

// Returns none if the player is leaving.
pub fn answer(name: Name, request: Request) -> Text? {
  match request {
    :hatch(_, _) | :wake(_, _) => fail Refusal.already_awake
    :moves(moves) => play(name, moves)
    :look => look(name)
    :peek => view.peek(database.state(), name, awake.names())
    :feel => view.feel(database.state(), name)
    :read_knots => view.read_knots(database.state(), name)
    :season => view.season(database.state())
    :unroll(unrolling) => unroll(unrolling, database.state().snail(name).lens)
    :help => help.commands
    :quit => none
  }
}

pub fn welcome(name: Name) -> Text {
  tug(name, Set.of([database.state().spot_of(name)]))
  "Welcome, {name}. {help.first_steps}\n{look(name)}"
}

// A guest may ask for this too.
pub fn unroll(unrolling: Unrolling, usual_lens: Lens) -> Text {
  lens = unrolling.lens else usual_lens
  lap = unrolling.lap else return view.unroll_today(database.state(), lens)
  store.read_state(database.state(), world => view.unroll_lap(world, lap, lens))
}

fn look(name: Name) -> Text { view.look(database.state(), name, awake.names()) }

fn play(name: Name, moves: [Move]) -> Text {
  path = database.change(rules.no_caller(), (world, _) => world.play(name, moves))
  tug(name, path)
  look(name)
}

fn tug(name: Name, path: Set<Spot>) {
  awake.deliver(view.tugs(database.state(), name, path, awake.names()))
}

// Carries out a signed-in snail's requests. A change gets its reply only once it's on disk.
import cores
import server/store
import ./awake
import ./gallery
import ./help
import ./motifs { Title }
import ./news
import ./picture { Lens }
import ./protocol { Request, Unrolling }
import ./refusal { Refusal }
import ./ribbon { Spot }
import ./snail { Move, Name }
import ./view
import ./world { database, save_for }

const no_news = "No news."

// Returns none if the player is leaving.
pub fn answer(name: Name, request: Request) -> Text? {
  match request {
    :hatch(_, _) | :wake(_, _) => fail Refusal.already_awake
    :moves(moves) => play(name, moves)
    :look => look(name)
    :peek => view.peek(database.state(), name, awake.names())
    :feel => view.feel(database.state(), name)
    :read_knots => view.read_knots(database.state(), name)
    :season => view.season(database.state())
    :unroll(unrolling) => unroll(unrolling, database.state().snail(name).lens)
    :name_motif(title) => name_motif(name, title)
    :show_motif(number) => gallery.show(database.state(), number, database.state().snail(name).lens)
    :list_motifs(latest) => gallery.list(database.state(), latest)
    :news => hear_news(name)
    :news_again => database.state().bookmarks.of(name).last_reply else no_news
    :help => help.commands
    :quit => none
  }
}

pub fn welcome(name: Name) -> Text {
  tug(name, Set.of([database.state().spot_of(name)]))
  greeting = "Welcome, {name}. {help.first_steps}\n{look(name)}"
  world = database.state()
  match cores.compute(() => news.has_any(world, name)) {
    some(true) => "{greeting}\nYou have news. Type: news"
    some(false) | none => greeting  // It's none only if her connection is being ended.
  }
}

// Finding news takes longer the more has been sewn since she asked. So it's done outside the change
// that marks it as heard, and others go on meanwhile. Returns none if her connection is being
// ended.
fn hear_news(name: Name) -> Text? {
  loop {
    saved = database.state()
    reading = try cores.compute(() => news.read_next(saved, name))

    // A connection that this one displaced may have got there first.
    if save_for(name, (world, me) => world.mark_heard(me, reading)) {
      return reading.reply else no_news
    }
  }
}

// A guest may ask for this too.
pub fn unroll(unrolling: Unrolling, usual_lens: Lens) -> Text {
  lens = unrolling.lens else usual_lens
  lap = unrolling.lap else return view.unroll_today(database.state(), lens)
  store.read_state(database.state(), world => view.unroll_lap(world, lap, lens))
}

fn look(name: Name) -> Text { view.look(database.state(), name, awake.names()) }

fn play(name: Name, moves: [Move]) -> Text {
  outcome = save_for(name, (world, me) => world.play(me, moves))
  tug(name, outcome.path)
  view.look(database.state(), name, awake.names(), outcome.ran_out)
}

fn tug(name: Name, path: Set<Spot>) {
  awake.deliver(view.tugs(database.state(), name, path, awake.names()))
}

fn name_motif(name: Name, title: Title) -> Text {
  number = save_for(name, (world, me) => world.name_motif(me, title)) else {
    awake.deliver(gallery.offer_notices(database.state(), name, title, awake.names()))
    return "You call this side \"{title}\". It's a motif once a snail on the other face names hers."
  }

  world = database.state()
  awake.deliver(gallery.motif_notices(world, number, awake.names().filter(other => other != name)))
  gallery.show(world, number, world.snail(name).lens)
}

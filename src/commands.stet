// Carries out a signed-in snail's requests. A change gets its reply only once it's on disk.
import cores
import server/store
import ./awake
import ./gallery
import ./help
import ./motifs { Title }
import ./news
import ./picture { Lens }
import ./protocol { Request, Unrolling }
import ./refusal { Refusal }
import ./ribbon { Spot }
import ./snail { Move, Name }
import ./snail_id { SnailId }
import ./view
import ./world { database, save_for }

const no_news = "No news."

// A request is cut off if its waits are canceled before it has anything to tell, or has saved
// anything. Only `news` can be.
pub type Answer = reply(Text) | quit | cut_off

pub fn answer(id: SnailId, request: Request) -> Answer {
  text: Text = match request {
    :hatch(_, _) | :wake(_, _) => fail Refusal.already_awake
    :rename(name) => rename(id, name)
    :moves(moves) => play(id, moves)
    :look => look(id)
    :peek => view.peek(database.state(), id, awake.ids())
    :feel => view.feel(database.state(), id)
    :read_knots => view.read_knots(database.state(), id)
    :season => view.season(database.state())
    :unroll(unrolling) => unroll(unrolling, database.state().snail(id).lens)
    :name_motif(title) => name_motif(id, title)
    :show_motif(number) => gallery.show(database.state(), number, database.state().snail(id).lens)
    :list_motifs(latest) => gallery.list(database.state(), latest)
    :news => hear_news(id) else return :cut_off
    :news_again => database.state().bookmarks.of(id).last_reply else no_news
    :help => help.commands
    :quit => return :quit
  }

  :reply(text)
}

pub fn welcome(id: SnailId) -> Text {
  tug(id, Set.of([database.state().spot_of(id)]))
  world = database.state()
  greeting = "Welcome, {world.name_of(id)}. {help.first_steps}\n{look(id)}"
  match cores.compute(() => news.has_any(world, id)) {
    some(true) => "{greeting}\nYou have news. Type: news"
    some(false) | none => greeting  // It's none only if her connection is being ended.
  }
}

fn rename(id: SnailId, name: Name) -> Text {
  save_for(id, (world, me) => world.rename(me, name))
  "You are now called {name}."
}

// Finding news takes longer the more has been sewn since she asked. So it's done outside the change
// that marks it as heard, and others go on meanwhile. Returns none if it's cut off.
fn hear_news(id: SnailId) -> Text? {
  loop {
    saved = database.state()
    reading = try cores.compute(() => news.read_next(saved, id))

    // A connection that this one displaced may have got there first.
    if save_for(id, (world, me) => world.mark_heard(me, reading)) {
      return reading.reply else no_news
    }
  }
}

// A guest may ask for this too.
pub fn unroll(unrolling: Unrolling, usual_lens: Lens) -> Text {
  lens = unrolling.lens else usual_lens
  lap = unrolling.lap else return view.unroll_today(database.state(), lens)
  store.read_state(database.state(), world => view.unroll_lap(world, lap, lens))
}

fn look(id: SnailId) -> Text { view.look(database.state(), id, awake.ids()) }

fn play(id: SnailId, moves: [Move]) -> Text {
  outcome = save_for(id, (world, me) => world.play(me, moves))
  tug(id, outcome.path)
  view.look(database.state(), id, awake.ids(), outcome.ran_out)
}

fn tug(id: SnailId, path: Set<Spot>) {
  awake.deliver(view.tugs(database.state(), id, path, awake.ids()))
}

fn name_motif(id: SnailId, title: Title) -> Text {
  number = save_for(id, (world, me) => world.name_motif(me, title)) else {
    awake.deliver(gallery.offer_notices(database.state(), id, title, awake.ids()))
    return "You call this side \"{title}\". It's a motif once a snail on the other face names hers."
  }

  world = database.state()
  awake.deliver(gallery.motif_notices(world, number, awake.ids().filter(other => other != id)))
  gallery.show(world, number, world.snail(id).lens)
}

// 80,000 snails each have an offer waiting beneath bo. On the built server, he then has to wake,
// look, move and name there. Hatching them over TCP would take a password hash each, so they're
// saved straight into the ribbon's folder.
import settings
import tasks
import server/saved_state
import server/saved_state_disk
import /src/motifs { Title }
import /src/protocol
import /src/snail { Move }
import /src/snail_id { SnailId }
import /src/world { database, save_for, save_hatching, store_options }
import ./harness { check, Client, connect, start_server, stop_server }
import ./names { sorted_name }

const crowd_size = 80_000
const crosses = "snip x e x e x e x"
const title: Title = "𝄞".repeat(40)

// Each save has its own function, since the store's rules take too long to prove of several in a
// row.
fn sew(id: SnailId, moves: [Move]) { _ = save_for(id, (world, me) => world.play(me, moves)) }

fn offer(id: SnailId) { _ = save_for(id, (world, me) => world.name_motif(me, title)) }

fn gather_crowd() {
  :moves(moves) = protocol.parse("go 30,5 {crosses}") else panic("those are moves")
  with saved_state.Store = saved_state_disk.open_in(database, "data", store_options) {
    database.upkeep().run(() => tasks.each_index(crowd_size, max_tasks: 500, i => {
      id = save_hatching(sorted_name(i), "hash")
      sew(id, moves)
      offer(id)
    }))
  }
}

fn offers_from(first: Int) -> Text {
  List
    .filled_by(3, i => {
      "Beneath you, {sorted_name(first + i)} calls her side \"{title}\", "
        + "and waits for a name for this one."
    })
    .join("\n")
}

fn main() {
  port = settings.port("PORT") else panic("PORT isn't set")
  first_run = start_server(port, "1h")
  var ann = connect(port), bo = connect(port)
  check(ann.ask("hatch ann lettuce leaf"), "Welcome")
  check(bo.ask("hatch bo lettuce leaf"), "Welcome")
  check(bo.ask(crosses), "at 273,5")
  stop_server(first_run)
  gather_crowd()

  server = start_server(port, "1h")
  (ann, bo) = (connect(port), connect(port))
  for line in ["wake bo lettuce leaf", "look", "w", "e"] { check(bo.ask(line), offers_from(0)) }
  check(
    bo.ask("name a heron"),
    "Motif 1, from lap 1: {sorted_name(0)}'s \"{title}\" at 33 and bo's \"a heron\" at 273.",
  )

  check(ann.ask("wake ann lettuce leaf"), "Welcome")
  check(ann.ask("go 270"), offers_from(1))
  stop_server(server)
}

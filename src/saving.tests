// A rule that allowed too much would be proved too, so these try edits that no command makes.
import error
import system { FakeDisk }
import server/saved_state_disk
import ./cloth { Thread }
import ./helpers { type_in }
import ./knots { Knot }

type Hand = snail(SnailId) | ancient

fn may(hand: Hand, before: World, make_edit: fn(edit World)) -> Bool {
  var after = copy before
  make_edit(edit after)
  match hand {
    :snail(id) => after.is_changed_only_by(id, before)
    :ancient => after.is_only_redyed(before)
  }
}

// Which of ann, bo and the ancient snail may make this edit.
fn who_may(before: World, make_edit: fn(edit World)) -> List<Hand> {
  hands: List<Hand> = [:snail("ann"), :snail("bo"), :ancient]
  hands.filter(hand => may(hand, before, make_edit))
}

test "only a snail herself may move, or sew, unpick, tie and untie in her name" {
  var world = rose_and_heron()
  type_in(edit world, "ann", "knot hello")
  world.age = Age { steps: 1_000 }
  line = each("e", "x", "unpick", "unpick dye woad -", "untie", "dye woad")
  expect who_may(world, after => type_in(edit after, "ann", line)) == [:snail("ann")]

  knot = Knot { maker: "ann", note: "forged" }
  expect who_may(world, after => after.knots.tie(Spot { along: 0, across: 0 }, knot))
    == [:snail("ann")]
  expect who_may(world, after => after.hatch("cy", "hash")) == []
  expect may(:snail("cy"), world, after => after.hatch("cy", "hash"))
}

test "only a snail herself may change her name, and not one who has taken her old one" {
  var world = rose_and_heron()
  expect who_may(world, after => after.rename("ann", "rosa")) == [:snail("ann")]

  world.rename("ann", "rosa")
  world.rename("bo", "ann")
  expect who_may(world, after => after.rename("ann", "rose")) == [:snail("ann")]
}

test "the store refuses to give two snails one name"
    with Fs, Disk, FileInfo, FileControl = FakeDisk.new() {
  with saved_state.Store = saved_state_disk.open_in(database, "data") {
    for name in ["ann", "bo"] { _ = save_hatching(name, "hash") }
    expect save_for(
      "bo",
      (world, me) => world.snails.put(me, world.snail(me).renamed("ann")),
    ) fails error.Error { status: 409, .. }
    expect database.state().name_of("bo") == "bo"
  }
}

test "nobody may take over another's stitch or knot, or misdate her own thread" {
  var world = rose_and_heron()
  type_in(edit world, "ann", "knot hello")
  world.age = Age { steps: 1_000 }
  spot = world.spot_of("ann")
  stitch = Stitch { spot, slant: :flat, lie: :front }
  (maker, sewn) = each(("bo", world.age), ("bo", Age {}), ("ann", Age { steps: 960 }))
  expect who_may(world, after => {
    after.cloth.unpick("ann", spot, 0)
    after.cloth.sew(
      Stitch { ..stitch, spot: spot.beneath(), lie: :back },
      Thread { maker: SnailId(maker), dye: :woad, sewn },
    )
  }) == []

  expect who_may(world, after => {
    after.knots.untie("ann", spot)
    after.knots.tie(spot, Knot { maker: "bo", note: "hello" })
  }) == []
}

test "only the ancient snail may redye, and only thread that's a lap old" {
  var world = rose_and_heron()
  world.age = Age { steps: 30 }
  type_in(edit world, "ann", "n |")
  lap_later = Age { steps: 30 + 480 }

  world.age = lap_later
  expect who_may(world, after => after.cloth.redye(lap_later)) == [:ancient]
  world.age = Age { steps: lap_later.steps - 1 }
  expect who_may(world, after => after.cloth.redye(lap_later)) == []
}

test "only the ancient snail moves the ribbon's clock" {
  expect who_may(rose_and_heron(), after => after.advance()) == [:ancient]
}

test "only a snail herself may make an offer, or answer one that was made earlier" {
  var world = rose_and_heron()
  expect who_may(world, after => { _ = after.name_motif("ann", "rose") }) == [:snail("ann")]
  expect who_may(world, after => {
    _ = after.name_motif("ann", "rose")
    _ = after.name_motif("bo", "heron")
  }) == []

  _ = world.name_motif("ann", "rose")
  expect who_may(world, after => { _ = after.name_motif("bo", "heron") }) == [:snail("bo")]
}

test "nobody may take away another's offer without answering it" {
  var world = rose_and_heron()
  _ = world.name_motif("ann", "rose")
  expect who_may(world, after => motifs.withdraw(edit after.motifs, "ann")) == [:snail("ann")]
}

test "only a snail herself may mark her news as heard" {
  world = rose_and_heron()
  reading = news.read_next(world, "ann")
  expect who_may(world, after => { _ = after.mark_heard("ann", reading) }) == [:snail("ann")]
}

test "a stitch, knot, offer or motif has to have a serial that's new" {
  var world = rose_and_heron()
  _ = world.name_motif("ann", "rose")
  var after = copy world
  (ahead, is_fair) = each((-1, false), (0, true), (1, false))
  serial = after.serials.next() + ahead
  spot = Spot { along: 0, across: 0 }
  match each("stitch", "knot", "ann", "bo") {
    "stitch" => after.cloth.sew(
      Stitch { spot, slant: :flat, lie: :front },
      Thread { maker: "bo", dye: :woad, serial },
    )
    "knot" => after.knots.tie(spot, Knot { maker: "bo", note: "hello", serial })
    maker => {
      id = SnailId(maker)
      side = Side { maker: id, center: world.spot_of(id).along, title: "heron", serial }
      _ = after.motifs.name(side, world.cloth, world.snails, 1)
    }
  }

  expect after.is_numbered(world) == is_fair
}

test "only the ancient snail may add a lap's picture" {
  expect who_may(rose_and_heron(), after => after.album.add(2, after.whole_ribbon())) == [:ancient]
}

test "a change that's made for one snail, and unpicks another's work, isn't saved"
    with Fs, Disk, FileInfo, FileControl = FakeDisk.new() {
  with saved_state.Store = saved_state_disk.open_in(database, "data") {
    _ = save_hatching("ann", "hash")
    _ = save_for("ann", (world, me) => world.play(me, [:crawl(:e, 3)]))
    expect save_for("bo", (world, _) => world.play("ann", [:unpick(9)])) fails error.Error {
      status: 500,
      ..,
    }

    expect database.state().cloth.spool_left("ann") == 1_997
  }
}

// 10,000 snails can pile 70 MB of thread on one column. Long names make do with fewer here.
test "no pile of thread is too deep for the ancient snail to pass"
    with Fs, Disk, FileInfo, FileControl = FakeDisk.new() {
  set_time_limit(120s)
  with saved_state.Store = saved_state_disk.open_in(database, "data", store_options) {
    stitch = Stitch { spot: Spot { along: 30, across: 5 }, slant: :flat, lie: :front }
    for batch in 0..4 {
      database.change(rules.no_caller(), (world, _) => {
        world.age = Age { steps: ribbon.lap + 29 }
        for i in 0..2_200 {
          world.cloth.sew(stitch, Thread {
            maker: SnailId("{batch} {i}".pad_end(8_000)),
            dye: :woad,
          })
        }
      })
    }

    save_ancient_step()
    dyes = database.state().cloth.top_threads(stitch, 9_999).map(thread => thread.dye)
    expect dyes.size == 8_800 and dyes.all(dye => dye is :celadon)
  }
}

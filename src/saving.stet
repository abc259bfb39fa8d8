// How a change to the world is saved, and the rules that every change has to keep.
part of world

// Makes a change for one snail, and returns once it's on disk. It's refused if it adds work that
// memory.stet has no room for. `make_edit` is handed the id, since a proof can't tell that one
// which it captured is the same.
pub inline fn save_for<T: Copy + Owned, E: Copy + Owned>(
  id: SnailId,
  make_edit: fn(edit World, SnailId) -> T fails E,
) -> T {
  has_room = memory.has_room_for_work()
  save_for_one(
    _ => id,
    (world, me) => {
      work_before = memory.count_work(world)
      outcome = make_edit(edit world, me)
      memory.check_growth(has_room, work_before, world)
      outcome
    },
  )
}

// The same for a new snail, whose id depends on who has hatched before her. Hatching adds no work,
// so only the store's own limit on memory stops it.
pub fn save_hatching(name: Name, password_hash: Str) -> SnailId {
  save_for_one(
    world => world.next_id(name),
    (world, me) => {
      world.hatch(name, password_hash)
      me
    },
  )
}

// The store doesn't know who is connected, so her rule is applied here.
pub inline fn save_for_one<T: Copy + Owned, E: Copy + Owned>(
  find_her: fn(World) -> SnailId,
  make_edit: fn(edit World, SnailId) -> T fails E,
) -> T {
  database.change(rules.no_caller(), (world, tx) => {
    before = copy world
    id = find_her(before)
    outcome = make_edit(edit world, id)

    is_her_own = world.is_changed_only_by(id, before)
    tx.guard_rule("a snail changes only what's hers", is_her_own)
    must_be_proved(is_her_own)

    // Otherwise it could land behind a bookmark, and never be told, or stay ahead of one forever.
    is_numbered = world.is_numbered(before)
    tx.guard_rule("what's new is numbered after all that came before", is_numbered)
    must_be_proved(is_numbered)
    outcome
  })
}

// Returns once every earlier change is on disk, or the disk has failed and the store has dropped
// it. The store takes changes in order, and answers one only when those before it are settled. So
// an empty one, which has nothing of its own to save, is a way to wait for them.
pub fn wait_for_saves(id: SnailId) {
  save_for(id, (_, _) => {}) catch failure { Log.line("earlier saves didn't finish: {failure}") }
}

// Moves the ancient snail on by a step, and returns once it's on disk.
pub fn save_ancient_step() {
  database.change(rules.no_caller(), (world, tx) => {
    before = copy world
    world.advance()
    only_redyes = world.is_only_redyed(before)
    tx.guard_rule("the ancient snail changes only the color of old thread", only_redyes)
    must_be_proved(only_redyes)
  })
}

// A closure can't have a `proved require` of its own.
fn must_be_proved(rule: Bool) {
  proved require rule
}

fn World.is_changed_only_by(self, id: SnailId, before: World) -> Bool {
  @cloth.is_changed_only_by(id, before.cloth, before.age)
    and @knots.is_changed_only_by(id, before.knots)
    and @motifs.is_changed_only_by(id, before.motifs)
    and @snails.all_changes(before.snails, (changed, _, _) => changed == id)
    and @bookmarks.is_changed_only_by(id, before.bookmarks)
    and @album.is_unchanged(before.album)
    and @age == before.age  // Moving the clock on would make everyone's thread old.
}

fn World.is_numbered(self, before: World) -> Bool {
  @serials.latest >= before.serials.latest
    and @cloth.is_numbered(before.cloth, before.serials, @serials)
    and @knots.is_numbered(before.knots, before.serials, @serials)
    and @motifs.is_numbered(before.motifs, before.serials, @serials)
}

fn World.is_only_redyed(self, before: World) -> Bool {
  @cloth.is_only_redyed(before.cloth, @age)
    and @knots.is_unchanged(before.knots)
    and @motifs.is_unchanged(before.motifs)
    and @snails.all_changes(before.snails, (_, _, _) => false)
    and @bookmarks.is_unchanged(before.bookmarks)
    and @serials.latest == before.serials.latest
}

// These hold whoever a change is made for.
pub World is saved_state.Stored {
  fn rules(before: World, after: World, edit tx: saved_state.Tx) {
    same_owners = after.snails.all_changes(before.snails, (_, was, now) => {
      was is none or now?.hash() == was?.hash()
    })

    kept_owners = tx.keeps_rule("a snail never passes to another player", same_owners)
    proved require kept_owners

    // The index of names checks this as each change runs.
    if not tx.skips_proof {
      proved require if before.has_no_namesakes() { after.has_no_namesakes() }
    }

    same_past = after.age.steps >= before.age.steps
      and after.album.keeps_laps(before.album, before.age.laps_done())
    kept_past = tx.keeps_rule("a finished lap never changes", same_past)
    proved require kept_past

    same_motifs = after.motifs.named.all_old_rows(before.motifs.named, _ => false)
    kept_motifs = tx.keeps_rule("a named motif never changes", same_motifs)
    proved require kept_motifs

    made_by_two = after.motifs.named.all_changes(before.motifs.named, (_, was, now) => {
      was is not none or (now is some(motif) and motif.is_made_by_two(after.cloth))
    })

    kept_makers = tx.keeps_rule("a motif takes a snail's work on each face", made_by_two)
    proved require kept_makers
  }
}

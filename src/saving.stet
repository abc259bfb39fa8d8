// How a change to the world is saved, and the rules that every change has to keep.
part of world

// Who a change is made for.
pub type Hand = snail(Name) | ancient

// The only way to change the saved world, as a claim in main.stet says. The store doesn't know who
// is connected, so the rules about who may do what are applied here. Returns once it's on disk.
pub inline fn save<T: Copy + Owned, E: Copy + Owned>(
  hand: Hand,
  make_edit: fn(edit World) -> T fails E,
) -> T {
  database.change(rules.no_caller(), (world, tx) => {
    before = copy world
    outcome = make_edit(edit world)
    hand.rules(before, world, edit tx)
    outcome
  })
}

fn Hand.rules(self, before: World, after: World, edit tx: saved_state.Tx) {
  match self {
    :snail(name) => {
      is_her_own = after.cloth.is_changed_only_by(name, before.cloth, before.age)
        and after.knots.is_changed_only_by(name, before.knots)
        and after.motifs.is_changed_only_by(name, before.motifs)
        and after.snails.all_changes(before.snails, (changed, _, _) => changed == name)
      tx.guard_rule("a snail changes only what's hers", is_her_own)
    }
    :ancient => {
      only_redyes = after.cloth.is_only_redyed(before.cloth, after.age)
        and after.knots.is_unchanged(before.knots)
        and after.motifs.is_unchanged(before.motifs)
        and after.snails.all_changes(before.snails, (_, _, _) => false)
      tx.guard_rule("the ancient snail changes only the color of old thread", only_redyes)
    }
  }
}

// These hold whoever a change is made for.
pub World is saved_state.Stored {
  fn rules(before: World, after: World, edit tx: saved_state.Tx) {
    keeps_owners = after.snails.all_changes(before.snails, (_, was, now) => {
      was is none or now?.password_hash == was?.password_hash
    })

    tx.guard_rule("a snail never passes to another player", keeps_owners)

    keeps_past = after.age.steps >= before.age.steps
      and after.album.keeps_laps(before.album, before.age.laps_done())
    tx.guard_rule("a finished lap never changes", keeps_past)

    keeps_motifs = after.motifs.named.all_old_rows(before.motifs.named, _ => false)
    tx.guard_rule("a named motif never changes", keeps_motifs)
  }
}

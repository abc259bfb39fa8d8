// These do what no code in the server does, so that world.tests can see the store refuse it.
pub fn tamper(edit motifs: Motifs, number: Int, make_edit: fn(edit Motif)) {
  _ = motifs.named.update(number, make_edit)
}

pub fn forget(edit motifs: Motifs, number: Int) { motifs.named.remove(number) }

pub fn forge(edit motifs: Motifs, first: Side, second: Side) {
  blank = Picture { start: 0, columns: 0, rows: [] }
  motifs.named.insert(99, Motif { first, second, pictures: (blank, blank), lap: 1 })
}

pub fn withdraw(edit motifs: Motifs, maker: SnailId) { motifs.offers.remove(maker) }

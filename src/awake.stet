// What the connections share about the snails who are connected. None of this is saved.
// handover.stet keeps track of which connection has each snail, and notices.stet of what she has
// yet to be told.
//
// It's a plain shared value, since `shared_state` stops growing when the store does, and a snail
// has to be able to wake then. A panic while it's being edited would end the server.
must only panic explicitly

part handover, notices

import tasks
import ./snail_id { SnailId }

pub type Roll {
  // How many arrivals there have been, and those that haven't yet been answered.
  last_arrival: Int = 0,
  arrivals: Set<Int> = Set(),
  // The session that has each connected snail.
  current: Map<SnailId, Int> = Map(),
  // The session that took each snail last, even if it has ended, while any arrival is waiting.
  latest: Map<SnailId, Int> = Map(),
  // The session whose line is being carried out for each snail. It may have been displaced since.
  holders: Map<SnailId, Int> = Map(),
  // The notices that each connected snail has yet to be sent.
  inboxes: Map<SnailId, List<Text>> = Map(),
}

pub shared port Awake = Roll {
  arrive,
  depart,
  begin,
  end,
  is_current,
  hold,
  release,
  is_held,
  has_notices,
  take_notices,
  ids,
  deliver,
}

pub fn new() -> Roll { Roll {} }

// The snails who are connected.
pub fn ids() -> List<SnailId> { Awake.ids() }

fn Roll.ids(self) -> List<SnailId> { @current.keys() }

const bells = tasks.Notify.new()

// This is woken when a notice comes for her, and when a session takes her over. One bell does for
// both, since a connection can wait on only one while it reads a line.
pub fn bell_of(snail: SnailId) -> tasks.Notify { bells.derive_from_text(Str(snail)) }

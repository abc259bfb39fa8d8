// Which snails are connected, and the notices that each has yet to be sent. None of this is saved.
import shared_state { SharedState, Table, Tx, Visitor }
import tasks
import ./snail_id { SnailId }

// A client that falls this far behind misses the later ones, which are only scenery.
const max_notices = 32
const notice_came = tasks.Notify.new()

data Inbox { session: Int, notices: List<Text> = [] }

pub type Roll { inboxes: Table<SnailId, Inbox> = Table(), sessions_begun: Int = 0 }

pub shared port Awake = SharedState<Roll>

fn Roll.visit_tables(edit self, edit visitor: Visitor) { @inboxes.visit(edit visitor) }

pub fn new() -> SharedState<Roll> { shared_state.new(Roll {}, Roll.visit_tables) }

// One connection's hold on a snail. However the connection ends, this is dropped and she sleeps.
pub unique type Session { snail: SnailId, id: Int } cleanup end(snail, id)

// Takes the snail over from any earlier session, whose client may be long gone.
pub fn begin(snail: SnailId) -> Session {
  id = shared_state.change(Awake, (roll, tx) => {
    roll.sessions_begun += 1
    roll.inboxes.put(snail, Inbox { session: roll.sessions_begun })
    tx.wake_all(notice_came.derive_from_text(Str(snail)))
    roll.sessions_begun
  })

  Session { snail, id }
}

fn end(snail: SnailId, id: Int) {
  shared_state.change(Awake, (roll, _) => if roll.is_current(snail, id) {
    roll.inboxes.remove(snail)
  })
}

fn Roll.is_current(self, snail: SnailId, id: Int) -> Bool { @inboxes.get(snail)?.session == id }

// Whether no other session has taken over.
pub fn Session.is_current(self) -> Bool {
  shared_state.read(Awake, roll => roll.is_current(@snail, @id))
}

// This is woken when `has_notices` may have become true.
pub fn Session.notice_key(self) -> tasks.Notify { notice_came.derive_from_text(Str(@snail)) }

pub fn Session.has_notices(self) -> Bool {
  shared_state.read(Awake, roll => {
    not roll.is_current(@snail, @id) or not roll.inboxes.at(@snail).notices.is_empty()
  })
}

// Returns none if another session has taken over.
pub fn Session.take_notices(self) -> List<Text>? {
  shared_state.change(Awake, (roll, _) => {
    if not roll.is_current(@snail, @id) { return none }
    replace(edit roll.inboxes.at_to_edit(@snail).notices, [])
  })
}

pub fn ids() -> List<SnailId> { shared_state.read(Awake, roll => roll.inboxes.keys()) }

pub data Notice { to: SnailId, text: Text }

pub fn deliver(notices: [Notice]) {
  shared_state.change(Awake, (roll, tx) => for notice in notices { roll.deliver(edit tx, notice) })
}

fn Roll.deliver(edit self, edit tx: Tx, notice: Notice) {
  edit inbox = @inboxes.get_to_edit(notice.to) else return
  if inbox.notices.size < max_notices { inbox.notices.push(notice.text) }
  tx.wake_all(notice_came.derive_from_text(Str(notice.to)))
}

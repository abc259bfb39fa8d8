// Which snails are connected, and the notices that each has yet to be sent. None of this is saved.
//
// It's a plain shared value, since `shared_state` stops growing when the store does, and a snail
// has to be able to wake then. A panic while it's being edited would end the server.
must only panic explicitly

import tasks
import ./snail_id { SnailId }

// A client that falls this far behind misses the later ones, which are only scenery.
const max_notices = 32
const notice_came = tasks.Notify.new()

data Inbox { session: Int, notices: List<Text> = [] }

pub data Notice { to: SnailId, text: Text }

pub type Roll { inboxes: Map<SnailId, Inbox> = Map(), sessions_begun: Int = 0 }

pub shared port Awake = Roll { begin, end, is_current, has_notices, take_notices, ids, deliver }

pub fn new() -> Roll { Roll {} }

// One connection's hold on a snail. However the connection ends, this is dropped and she sleeps.
pub unique type Session { snail: SnailId, id: Int } cleanup Awake.end(snail, id)

// Takes the snail over from any earlier session, whose client may be long gone.
pub fn begin(snail: SnailId) -> Session { Session { snail, id: Awake.begin(snail) } }

// Whether no other session has taken over.
pub fn Session.is_current(self) -> Bool { Awake.is_current(@snail, @id) }

// This is woken when `has_notices` may have become true.
pub fn Session.notice_key(self) -> tasks.Notify { notice_came.derive_from_text(Str(@snail)) }

pub fn Session.has_notices(self) -> Bool { Awake.has_notices(@snail, @id) }

// Returns none if another session has taken over.
pub fn Session.take_notices(self) -> List<Text>? { Awake.take_notices(@snail, @id) }

pub fn ids() -> List<SnailId> { Awake.ids() }

pub fn deliver(notices: [Notice]) { Awake.deliver(notices) }

fn Roll.begin(edit self, snail: SnailId) -> Int {
  @sessions_begun += 1
  @inboxes[snail] = Inbox { session: @sessions_begun }
  notice_came.derive_from_text(Str(snail)).wake_all()
  @sessions_begun
}

fn Roll.end(edit self, snail: SnailId, id: Int) {
  if @is_current(snail, id) { @inboxes.swap_remove(snail) }
}

fn Roll.is_current(self, snail: SnailId, id: Int) -> Bool { @inboxes.get(snail)?.session == id }

fn Roll.has_notices(self, snail: SnailId, id: Int) -> Bool {
  inbox = @inboxes.get(snail) else return true
  inbox.session != id or not inbox.notices.is_empty()
}

fn Roll.take_notices(edit self, snail: SnailId, id: Int) -> List<Text>? {
  edit inbox = @inboxes.get(snail) else return none
  if inbox.session == id { replace(edit inbox.notices, []) } else { none }
}

fn Roll.ids(self) -> List<SnailId> { @inboxes.keys() }

fn Roll.deliver(edit self, notices: [Notice]) {
  for notice in notices {
    edit inbox = @inboxes.get(notice.to) else continue
    if inbox.notices.size < max_notices { inbox.notices.push(notice.text) }
    notice_came.derive_from_text(Str(notice.to)).wake_all()
  }
}

// Which snails are connected, and the notices that each has yet to be sent. None of this is saved.
//
// It's a plain shared value, since `shared_state` stops growing when the store does, and a snail
// has to be able to wake then. A panic while it's being edited would end the server.
must only panic explicitly

import tasks
import ./snail_id { SnailId }

// A client that falls this far behind misses the later ones, which are only scenery.
const max_notices = 32
const max_handover = 30s  // Only a disk that has all but stopped takes this long.
const notice_came = tasks.Notify.new()

data Inbox { session: Int, notices: List<Text> = [] }

pub data Notice { to: SnailId, text: Text }

pub type Roll {
  inboxes: Map<SnailId, Inbox> = Map(),
  // The session whose line is being carried out for each snail. It may have been displaced since.
  holders: Map<SnailId, Int> = Map(),
  last_arrival: Int = 0,
  arrivals: Set<Int> = Set(),
  // Each snail's latest session, even if it has ended, for as long as any arrival is waiting.
  latest: Map<SnailId, Int> = Map(),
}

pub shared port Awake = Roll {
  arrive,
  depart,
  begin,
  end,
  is_current,
  hold,
  release,
  is_held,
  has_notices,
  take_notices,
  ids,
  deliver,
}

pub fn new() -> Roll { Roll {} }

// A guest's line, from when it's read until it's answered. They're numbered, so that a `wake` which
// is held up can't take a snail from one that was sent after it.
pub unique type Arrival { number: Int } cleanup Awake.depart(number)

pub fn arrive() -> Arrival { Arrival { number: Awake.arrive() } }

// One connection's time as a snail. However the connection ends, this is dropped and she sleeps.
pub unique type Session { pub readonly snail: SnailId, id: Int } cleanup Awake.end(snail, id)

pub fn Arrival.session(self, snail: SnailId) -> Session { Session { snail, id: @number } }

// Takes the snail over from any earlier session, whose client may be long gone. Returns true once
// no line of that one's is being carried out, or false if that takes too long.
pub fn Session.take_over(self) -> Bool {
  Awake.begin(@snail, @id)
  @notice_key().wait_until(max_handover, () => not Awake.is_held(@snail))
}

// While a session has this, no later one finishes taking over.
pub unique type Hold { snail: SnailId, id: Int } cleanup Awake.release(snail, id)

// Returns none if another session has taken over.
pub fn Session.hold(self) -> Hold? {
  if Awake.hold(@snail, @id) { Hold { snail: @snail, id: @id } } else { none }
}

// Runs `work`, and cancels its waits if another session takes over.
pub inline fn Session.until_displaced<T: Owned, E>(self, work: fn() -> T fails E) -> T {
  tasks.cancel_when(work, () => { _ = @notice_key().wait_until(() => not @is_current()) })
}

// Whether no other session has taken over.
pub fn Session.is_current(self) -> Bool { Awake.is_current(@snail, @id) }

// This is woken when `has_notices` may have become true, and when a hold is released.
pub fn Session.notice_key(self) -> tasks.Notify { notice_came.derive_from_text(Str(@snail)) }

pub fn Session.has_notices(self) -> Bool { Awake.has_notices(@snail, @id) }

// Returns none if another session has taken over.
pub fn Session.take_notices(self) -> List<Text>? { Awake.take_notices(@snail, @id) }

pub fn ids() -> List<SnailId> { Awake.ids() }

pub fn deliver(notices: [Notice]) { Awake.deliver(notices) }

fn Roll.arrive(edit self) -> Int {
  @last_arrival += 1
  @arrivals.add(@last_arrival)
  @last_arrival
}

fn Roll.depart(edit self, arrival: Int) {
  @arrivals.swap_remove(arrival)
  if @arrivals.is_empty() { @latest = Map() }
}

fn Roll.begin(edit self, snail: SnailId, id: Int) {
  if @latest.get(snail) is some(other) and other > id { return }
  @latest[snail] = id
  @inboxes[snail] = Inbox { session: id }
  notice_came.derive_from_text(Str(snail)).wake_all()
}

fn Roll.end(edit self, snail: SnailId, id: Int) {
  if @is_current(snail, id) { @inboxes.swap_remove(snail) }
}

fn Roll.is_current(self, snail: SnailId, id: Int) -> Bool { @inboxes.get(snail)?.session == id }

fn Roll.hold(edit self, snail: SnailId, id: Int) -> Bool {
  if not @is_current(snail, id) { return false }
  @holders[snail] = id
  true
}

fn Roll.release(edit self, snail: SnailId, id: Int) {
  if @holders.get(snail) == id { @holders.swap_remove(snail) }
  notice_came.derive_from_text(Str(snail)).wake_all()
}

fn Roll.is_held(self, snail: SnailId) -> Bool { @holders.has(snail) }

fn Roll.has_notices(self, snail: SnailId, id: Int) -> Bool {
  inbox = @inboxes.get(snail) else return true
  inbox.session != id or not inbox.notices.is_empty()
}

fn Roll.take_notices(edit self, snail: SnailId, id: Int) -> List<Text>? {
  edit inbox = @inboxes.get(snail) else return none
  if inbox.session == id { replace(edit inbox.notices, []) } else { none }
}

fn Roll.ids(self) -> List<SnailId> { @inboxes.keys() }

fn Roll.deliver(edit self, notices: [Notice]) {
  for notice in notices {
    edit inbox = @inboxes.get(notice.to) else continue
    if inbox.notices.size < max_notices { inbox.notices.push(notice.text) }
    notice_came.derive_from_text(Str(notice.to)).wake_all()
  }
}

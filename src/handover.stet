// How a snail passes from one connection to the next, so that once she's welcomed, nothing sent on
// an earlier one changes anything.
//
// 1. Each line that a guest sends is an `Arrival`, numbered in the order that they're read.
// 2. If it hatches or wakes a snail, it becomes a `Session` with the same number, and takes her
//    over. Her `current` session until then is displaced: its waits are canceled, and it ends.
// 3. A session has a `Hold` on her while it carries out a line, and can get one only while it's
//    current. Taking over waits for the hold to end, so that line is done or dropped by then.
// 4. Checking a password takes time, so a `wake` can be overtaken by a later one. It then finds a
//    higher number in `latest`, even if that session has ended, and is displaced from the start.
part of awake

const max_handover = 30s  // Only a disk that has all but stopped takes this long.
const hold_releases = tasks.Notify.new()

fn release_of(snail: SnailId) -> tasks.Notify { hold_releases.derive_from_text(Str(snail)) }

// A guest's line, from when it's read until it's answered.
pub unique type Arrival { number: Int } cleanup Awake.depart(number)

pub fn arrive() -> Arrival { Arrival { number: Awake.arrive() } }

fn Roll.arrive(edit self) -> Int {
  @last_arrival += 1
  @arrivals.add(@last_arrival)
  @last_arrival
}

fn Roll.depart(edit self, arrival: Int) {
  @arrivals.swap_remove(arrival)
  if @arrivals.is_empty() { @latest = Map() }  // No wake is left that could have been overtaken.
}

// One connection's time as a snail. However the connection ends, this is dropped and she sleeps.
pub unique type Session { pub readonly snail: SnailId, id: Int } cleanup Awake.end(snail, id)

pub fn Arrival.session(self, snail: SnailId) -> Session { Session { snail, id: @number } }

// Takes the snail over from any earlier session, whose client may be long gone. Returns true once
// no line of that one's is being carried out, or false if that takes too long.
pub fn Session.take_over(self) -> Bool {
  Awake.begin(@snail, @id)
  release_of(@snail).wait_until(max_handover, () => not Awake.is_held(@snail))
}

pub fn Session.is_displaced(self) -> Bool { not Awake.is_current(@snail, @id) }

// Runs `work`, and cancels its waits if another session takes over.
pub inline fn Session.until_displaced<T: Owned, E>(self, work: fn() -> T fails E) -> T {
  tasks.cancel_when(work, () => { _ = bell_of(@snail).wait_until(() => @is_displaced()) })
}

fn Roll.begin(edit self, snail: SnailId, id: Int) {
  if @latest.get(snail) is some(other) and other > id { return }
  @latest[snail] = id
  @current[snail] = id
  @inboxes[snail] = []
  bell_of(snail).wake_all()
}

fn Roll.end(edit self, snail: SnailId, id: Int) {
  if not @is_current(snail, id) { return }
  @current.swap_remove(snail)
  @inboxes.swap_remove(snail)
}

fn Roll.is_current(self, snail: SnailId, id: Int) -> Bool { @current.get(snail) == id }

// While a session has this, no later one finishes taking over.
pub unique type Hold { snail: SnailId, id: Int } cleanup Awake.release(snail, id)

// Returns none if it has been displaced.
pub fn Session.hold(self) -> Hold? {
  if Awake.hold(@snail, @id) { Hold { snail: @snail, id: @id } } else { none }
}

fn Roll.hold(edit self, snail: SnailId, id: Int) -> Bool {
  if not @is_current(snail, id) { return false }
  @holders[snail] = id
  true
}

fn Roll.release(edit self, snail: SnailId, id: Int) {
  if @holders.get(snail) == id { @holders.swap_remove(snail) }
  release_of(snail).wake_all()
}

fn Roll.is_held(self, snail: SnailId) -> Bool { @holders.has(snail) }

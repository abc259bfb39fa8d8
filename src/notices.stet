// What a connected snail is told without asking, such as a tug. Only her current session is sent
// them, and a session that takes her over starts with none.
part of awake

// A client that falls this far behind misses the later ones, which are only scenery.
const max_notices = 32

pub data Notice { to: SnailId, text: Text }

pub fn deliver(notices: [Notice]) { Awake.deliver(notices) }

fn Roll.deliver(edit self, notices: [Notice]) {
  for notice in notices {
    edit inbox = @inboxes.get(notice.to) else continue
    if inbox.size < max_notices { inbox.push(notice.text) }
    bell_of(notice.to).wake_all()
  }
}

pub fn Session.has_notices(self) -> Bool { Awake.has_notices(@snail, @id) }

fn Roll.has_notices(self, snail: SnailId, id: Int) -> Bool {
  @is_current(snail, id) and @inboxes.get(snail) is some(inbox) and not inbox.is_empty()
}

pub fn Session.take_notices(self) -> List<Text> { Awake.take_notices(@snail, @id) }

fn Roll.take_notices(edit self, snail: SnailId, id: Int) -> List<Text> {
  if not @is_current(snail, id) { return [] }
  edit inbox = @inboxes.get(snail) else return []
  replace(edit inbox, [])
}

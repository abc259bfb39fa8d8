// Which snail something belongs to. Her id is hers for life, and players never see it.

pub type SnailId = distinct Text

// An id may be spelled like a name, so one that gets into a reply is marked, for a test to notice.
pub SnailId is Shown {
  fn text(self) -> Text { "#{Str(self)}" }
}

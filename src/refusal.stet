// Why a command wasn't carried out. A refused command changes nothing.
import ./ancient
import ./dye { Dye }
import ./knots
import ./motifs
import ./ribbon

pub type Refusal =
  | unknown_word
  | usage(Text)
  | bad_name
  | name_taken
  | too_many_snails
  | hatching_too_fast
  | bad_password
  | not_awake
  | already_awake
  | bad_count
  | over_the_edge
  | spool_empty
  | no_such_dye
  | bad_note
  | own_knot_here
  | too_many_knots
  | no_knot
  | not_your_knot
  | no_such_lap(laps_done: Int)
  | bad_title
  | quote_in_title
  | too_little_work
  | too_many_motifs
  | no_such_motif

pub fn Refusal.message(self) -> Text {
  match self {
    :unknown_word => "Your feelers find no such command. Try: help"
    :usage(form) => "That goes like this: {form}"
    :bad_name => "A snail's name is 2 to 16 letters, from a to z."
    :name_taken => "There's already a snail of that name."
    :too_many_snails => "The ribbon has no room for another snail."
    :hatching_too_fast => "Too many eggs have come from your address. Try again in a while."
    :bad_password => "Choose a password of 8 characters or more, and not a common one."
    :not_awake => "You need a snail for that: hatch NAME PASSWORD, or wake NAME PASSWORD"
    :already_awake => "You're already a snail."
    :bad_count => "A count is a number up to {ribbon.lap}, as in: e 12"
    :over_the_edge => "That would take you over the ribbon's edge, so you do none of it."
    :spool_empty => "Your spool would run out, so you do none of it. Unpick something, or snip."
    :no_such_dye => "The dyes are {Dye.all.map(dye => dye.name).join(", ")}."
    :bad_note => "A knot holds a note of 1 to {knots.max_note_chars} printable characters."
    :own_knot_here => "There's a knot here already."
    :too_many_knots => "You have {knots.max_knots_each} knots tied. Untie one first."
    :no_knot => "There's no knot here."
    :not_your_knot => "Only the snail who tied that knot can untie it."
    :no_such_lap(0) => "{ancient.name} is still on her first lap. For the ribbon today: unroll"
    :no_such_lap(laps_done) => "{ancient.name} has finished laps 1 to {laps_done}."
    :bad_title => "A motif's name is 1 to {motifs.max_title_chars} printable characters."
    :quote_in_title => "A motif's name can't hold a double quote."
    :too_little_work => "First sew {motifs.min_stitches} stitches on this face, "
      + "within {motifs.reach} steps east or west of here."
    :too_many_motifs => "You've named {motifs.max_motifs_each} motifs, which is a life's work."
    :no_such_motif => "No motif has that number. Try: motifs"
  }
}

// The kinds of game. A plain game has one form, and a postbag has three.

// `usual_days` is the deadline, unless the clerk needs as many or the player chooses another.
pub table Mode | usual_days: Size {
  plain        | 11
  postbag      | 24
}

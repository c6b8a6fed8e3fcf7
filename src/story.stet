// The layout of a briefing or a report: a title, the census card, and some paragraphs.
import extra/tui { Frame }
import ./layout
import ./mode { Mode }
import ./paint { Rgb, ink }

// The width of the sheet, which leaves a margin in the smallest window.
pub const columns = 78

// A plain game's narrow card is left of the prose. A postbag's wide one comes after the title.
pub fn draw(mode: Mode, title: Str, color: Rgb, card: Frame, paragraphs: [Text]) -> Frame {
  (card_row, prose_column, prose_row) = match mode {
    :plain => (0, card.columns + 3, 2)
    :postbag => (2, 0, 3 + card.rows)
  }

  var sheet = layout.blank(columns, layout.sheet_rows)
  sheet.put(prose_column, 0, title, ink(color, bold: true))
  sheet.put_frame(0, card_row, card)
  layout.put_paragraphs(edit sheet, prose_column, prose_row, paragraphs)
  sheet
}

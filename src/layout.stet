// Where things go on a page: its blank frame, its text, and the keys on its bottom row.
import extra/tui { Frame, Style }
import ./paint { gray, ink, paper, run }

pub fn blank(columns: Size, rows: Size) -> Frame {
  var frame = Frame.new((columns, rows))
  for row in 0..rows { frame.put(0, row, " ".repeat(columns), ink(paper)) }
  frame
}

// Writes text that ends just before column `end`.
pub fn put_right(edit frame: Frame, end: Int, row: Int, text: Str, style: Style) {
  frame.put(end - text.char_count(), row, text, style)
}

// Wraps paragraphs at the frame's right edge, with a blank row after each.
pub fn put_paragraphs(edit frame: Frame, left: Size, top: Size, paragraphs: [Text]) {
  var row = top
  for paragraph in paragraphs {
    for line in tui.wrap([run(paragraph, paper)], frame.columns - left) {
      frame.put_row(left, row, line)
      row += 1
    }

    row += 1
  }
}

// Lists keys and what they do on the bottom row.
pub fn put_keys(edit frame: Frame, keys: [(Str, Str)]) {
  runs = keys.flat_map(((key, action)) => [run(key, paper, bold: true), run(" {action}  ", gray)])
  frame.put_row(1, frame.rows - 1, runs)
}

// The height of a page of text, which with its keys fits in the smallest window.
pub const sheet_rows = 18

// Returns a page with `sheet` in the middle, and the keys at the bottom.
pub fn page_with(sheet: Frame, columns: Size, rows: Size, keys: [(Str, Str)]) -> Frame {
  var frame = blank(columns, rows)
  frame.put_frame((columns - sheet.columns) / 2, (rows - sheet.rows) / 2, sheet)
  put_keys(edit frame, keys)
  frame
}

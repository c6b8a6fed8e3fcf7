// Reads a screen as a player would, for the tests. It calls nothing of the game's.
import colors { ColorSupport }
import extra/tui { Color, Frame, Run, Style }

pub data Cell { char: Char, style: Style }

pub data Screen { text: Text, cells: List<List<Cell>> }

pub fn Screen.new(frame: Frame) -> Screen {
  cells = frame.runs().map(runs => {
    runs.flat_map(run => run.text.char_list().map(char => Cell { char, style: run.style }))
  })

  Screen { text: frame.text(), cells }
}

// What becomes of a style on a terminal that only has these colors.
pub fn as_shown(style: Style, palette: ColorSupport) -> Style {
  var terminal = tui.Pane.new(2, 1, 0)
  _ = terminal.push(tui.format_runs([Run { text: "x", style }], palette))
  terminal.row(0)[0].style
}

// A word, which takes up the columns `start..end` of a row.
pub data Word { text: Text, row: Size, start: Size, end: Size, style: Style }

// The words in some columns of a row. The lines and blocks of a picture count as spaces.
pub fn Screen.words(self, row: Size, start: Size, end: Size) -> List<Word> {
  var words = List<Word>()
  for column in start..end {
    cell = @cells[row][column]
    if cell.char is ' ' | '█' | '▀' | '▄' | '▟' | '▙' | '─' { continue }
    if words.last()?.end != column {
      words.push(Word { text: "", row, start: column, end: column, style: cell.style })
    }

    edit word = words.last() else panic("one was just pushed")
    word.text.push_char(cell.char)
    word.end += 1
  }

  words
}

pub fn joined(words: [Word]) -> Text { words.map(word => copy word.text).join(" ") }

// A row's words, with one space between them.
pub fn Screen.line(self, row: Size) -> Text { joined(@words(row, 0, @cells[row].size)) }

// The bottom row, with its spacing.
pub fn Screen.keys(self) -> Str { @text.lines()[@cells.size - 1].trim() }

// The color in which a word is first written.
pub fn Screen.color_of(self, text: Str) -> Color {
  words = List.filled_by(@cells.size, row => @words(row, 0, @cells[row].size)).flat_map(row => row)
  words.first_where(word => word.text == text)?.style.color else panic("no {text} in\n{@text}")
}

pub fn Word.number(self) -> Int {
  @text.replace(",", "").to_int() else panic("{@text} isn't a number")
}

// One row of the ledger. `bars` has the length of the bar under each total, if there's room.
pub data Entry {
  name: Text,
  // It's ✓, ✗ or empty.
  mark: Text,
  is_selected: Bool,
  totals: List<Int>,
  bars: List<Int> = [],
}

pub data Ledger {
  left: Size,
  // The top row's words, and those of them that are highlighted.
  headings: Text,
  tinted_heading: Text,
  entries: List<Entry>,
  has_more_above: Bool,
  has_more_below: Bool,
  sum: Entry,
}

// The ledger is found by its two rules, wherever the window's size has put it.
pub fn Screen.ledger(self) -> Ledger {
  rules = List
    .filled_by(@cells.size, row => row)
    .filter(row => { @cells[row].any(cell => cell.char is '─') })

  [top, bottom] = rules else panic("there's no ledger in\n{@text}")
  left = @cells[top].find_where(cell => cell.char is '─') else panic("it has a rule")
  rows = List.filled_by(@cells.size, row => @words(row, left, @cells[row].size))
  ends = rows[bottom + 1].last_items(4).map(word => word.end)
  if not ends.all(end => rows[top - 1].any(word => word.end == end)) {
    panic("the headings aren't above the totals in\n{@text}")
  }

  var entries = List<Entry>()
  for words in rows[top + 1..bottom] {
    if words.all(word => word.text.starts_with("▔")) {
      edit above = entries.last() else panic("bars come after totals")
      above.bars = ends.map(end => end - (words.first_where(bar => bar.end == end)?.start else end))
    } else {
      if words.last_items(4).map(word => word.end) != ends { panic("a row is askew in\n{@text}") }
      entries.push(entry_of(words))
    }
  }

  Ledger {
    left,
    headings: joined(rows[top - 1]),
    tinted_heading: joined(rows[top - 1].filter(word => word.style.reverse)),
    entries,
    has_more_above: joined(rows[top]) == "↑ more",
    has_more_below: joined(rows[bottom]) == "↓ more",
    sum: entry_of(rows[bottom + 1]),
  }
}

fn entry_of(words: [Word]) -> Entry {
  marks = if words[0].text is "✓" | "✗" { 1 } else { 0 }
  name = words[marks..words.size - 4]
  Entry {
    name: joined(name),
    mark: joined(words[..marks]),
    is_selected: name.any(word => word.style.reverse),
    totals: words.last_items(4).map(word => word.number()),
  }
}

// A label on the map: a name, or its initial, above a total.
pub data Label { name: Word, total: Word }

// The picture beside the ledger, which takes up the columns `left..right` and the rows
// `top..bottom`.
pub data Picture {
  left: Size,
  right: Size,
  top: Size,
  bottom: Size,
  words: List<Word>,
  legend: List<Word>,
}

// A street's name counts as one word in a picture.
const street_endings: List<Text> = ["Lane", "Row", "Walk", "Way", "Yard", "End", "Road"]

pub fn Screen.picture(self) -> Picture {
  (top, bottom, right) = (2, @cells.size - 3, @ledger().left - 1)
  legend = @words(bottom, 0, right)
  var words = List<Word>()
  for row in top..bottom {
    for word in @words(row, 0, right) {
      if street_endings.has(word.text) and edit words.last() is some(name) {
        (name.text, name.end) = ("{name.text} {word.text}", word.end)
      } else {
        words.push(word)
      }
    }
  }

  Picture { left: legend[0].start, right, top, bottom, words, legend }
}

// Pairs each name with the number that's right below it.
pub fn Picture.labels(self) -> List<Label> {
  @words.filter(word => not word.text[0].is_digit()).filter_map(name => {
    total = try @words.first_where(word => {
      word.row == name.row + 1 and word.start < name.end and name.start < word.end
    })

    Label { name, total }
  })
}

// The briefing or the report: the census form, and the prose beside it as one line.
pub data Story { form: List<Text>, prose: Text }

pub fn Screen.story(self) -> Story {
  rows = List.filled_by(@cells.size - 1, row => @words(row, 0, @cells[row].size))
  census = rows.flat_map(words => words).first_where(word => word.text == "CENSUS")
    else panic("there's no form in\n{@text}")
  var form = List<Text>(), prose = List<Word>()
  for words in rows {
    on_form = words.filter(word => word.style.background == census.style.background)
    if not on_form.is_empty() { form.push(joined(on_form)) }
    prose.extend(words[on_form.size..])
  }

  Story { form, prose: joined(prose) }
}

// Takes a spreadsheet's quotation marks off a row, so that it's read by the same rules as any
// other. The csv library doesn't fit, since a row may have marks that aren't a cell's.
import ../names { has_versus }
import ../words { tidy_ascii, tidy_between_tabs }

// This follows a comma that was quoted, and so divides nothing. It's a kind of space, so a line
// that has been tidied has none of its own.
const shield = "\u{2001}"

// A line, without the marks around any cells that had them.
pub data Unquoted {
  text: Text = "",
  quoted_cells: List<Text> = [],
  has_loose_mark: Bool = false,  // A mark that's outside any quoted cell.
  has_unclosed_cell: Bool = false,
}

// The line has been tidied, and the divider is a comma or a tab.
pub fn unquote(line: Str, divider: Str, trims_cells: Bool) -> Unquoted {
  var unquoted = Unquoted {}, rest = line
  after_names = size_after_names(line)
  while not rest.is_empty() {
    cell = rest.cut_text(divider).0
    if cell.trim_start().starts_with(`"`) {
      indent = cell.cut('"').0
      (inside, after) = cut_at_closing_mark(rest[indent.size + 1..])
      if after is some(more) and more.cut_text(divider).0.is_blank() {
        unquoted.text.add(indent)
        unquoted.add_quoted(if trims_cells { inside.trim() } else { inside }, divider)
        rest = more
        continue
      }

      // A cell such as `"go" now` isn't in marks, but it leaves nothing open.
      if after is none or inside.contains(divider) { unquoted.has_unclosed_cell = true }
    }

    ends_heading = 0 < rest.size - after_names < cell.size
    size = if ends_heading { rest.size - after_names } else { min(cell.size + 1, rest.size) }
    if rest[..size].has('"') { unquoted.has_loose_mark = true }
    unquoted.text.add(rest[..size])
    rest = rest[size..]
  }

  Unquoted { ..unquoted, text: tidy_between_tabs(unquoted.text, tidy_ascii) }
}

// The first move may be quoted by itself, after the names and their colon.
fn size_after_names(line: Str) -> Int {
  (heading, some(body)) = line.cut(':') else return line.size
  if has_versus(heading.words().list()) { body.size } else { line.size }
}

pub fn cut_at_closing_mark(text: Str) -> (Str, Str?) {
  var at = 0
  while text.bytes[at..].find('"') is some(offset) {
    at += offset
    if not text[at..].starts_with(`""`) { return (text[..at], text[at + 1..]) }
    at += 2
  }

  (text, none)
}

fn Unquoted.add_quoted(edit self, inside: Str, divider: Str) {
  cell = inside.replace(`""`, `"`).replace("\t", " ")
  @text.add(if divider == "," and cell.has(',') { cell.replace(",", ",{shield}") } else { cell })
  @quoted_cells.push(cell.trim())
}

// Splits at each divider that wasn't quoted, and skips the empty cells.
pub fn split_cells(text: Str, divider: Str) -> List<Text> {
  cells = text.replace(",{shield}", shield)
    .split_text(divider)
    .map(cell => Text(cell.trim()))
    .filter(cell => not cell.is_empty())
  if text.contains(shield) { cells.map(cell => cell.replace(shield, ",")) } else { cells }
}

pub fn unshielded(text: Str) -> Text { text.replace(",{shield}", shield).replace(shield, ",") }

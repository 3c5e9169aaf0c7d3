// Lays out the report's text. Names come from input files, so control characters are replaced.
import unicode
import unicode/wrapping
import ./names { is_blank }

const paragraph_width = 76.0

// A title, with its blocks indented below it. Empty blocks are left out, and so is an empty
// section.
pub fn section(title: Str, blocks: [Text]) -> Text {
  body = stack(blocks)
  if body.is_empty() { return "" }
  "{title}\n" + body.lines().map(line => if line.is_empty() { "\n" } else { "  {line}\n" }).join("")
}

// Puts a blank line between the blocks that aren't empty. Each block ends with a newline.
pub fn stack(blocks: [Text]) -> Text { blocks.filter(block => not block.is_empty()).join("\n") }

// The text goes through a table's cell, so that a name reads the same in both.
pub fn paragraph(text: Str) -> Text {
  cell = grid([[text]], 0)
  held = hold_runs(cell.trim_suffix("\n"))
  lines = wrapping.at_spaces(held, paragraph_width, word => F64(word.char_count()))
  lines.join("\n").replace(held_space, " ") + "\n"
}

// This stands for a space while a paragraph is wrapped. No cell has a control character of its own.
const held_space = "\u{0}"

// Wrapping would collapse a run of spaces, or break the line there and hide its length.
fn hold_runs(text: Str) -> Text {
  var held = "", rest = text
  while not rest.is_empty() {
    (word, after_word) = unicode.split_prefix_where(rest, char => not is_blank(char))
    (gap, after_gap) = unicode.split_prefix_where(after_word, is_blank)
    held.add(word)
    if is_run(gap) { held.add(gap.replace(" ", held_space)) } else { held.add(gap) }
    rest = after_gap
  }

  held
}

fn is_run(gap: Str) -> Bool {
  gap.size > 1 and gap.char_list().count(char => char.is_space()) > 1
}

// A table with a column of labels, then `number_columns` aligned right, and then any remarks.
pub fn grid(rows: [List<Text>], number_columns: Size) -> Text {
  alignments = [unicode.Align.left] + List.filled(number_columns, unicode.Align.right)
  unicode.format_table(rows, alignments)
}

expect section("Title", [paragraph("a\u{1b}b"), "", grid([["x", "1"], ["yy", "22"]], 1)])
  == "Title\n  a\u{fffd}b\n\n  x    1\n  yy  22\n"

expect section("Title", [""]) == ""

// A line breaks at a single space, and each space of a run counts toward its width.
expect paragraph("{"x".repeat(71)} a  b c") == "{"x".repeat(71)} a  b\nc\n"
expect paragraph("{"x".repeat(72)} a  b c") == "{"x".repeat(72)}\na  b c\n"

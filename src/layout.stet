// Lays out the report's text. Names come from input files, so control characters are replaced.
import printf
import unicode
import unicode/wrapping

const paragraph_width = 76.0

// A title, with its blocks indented below it. Empty blocks are left out, and so is an empty
// section.
pub fn section(title: Str, blocks: [Text]) -> Text {
  body = stack(blocks)
  if body.is_empty() { return "" }
  "{title}\n" + body.lines().map(line => if line.is_empty() { "\n" } else { "  {line}\n" }).join("")
}

// Puts a blank line between the blocks that aren't empty. Each block ends with a newline.
pub fn stack(blocks: [Text]) -> Text { blocks.filter(block => not block.is_empty()).join("\n") }

pub fn paragraph(text: Str) -> Text {
  safe = printf.replace_control_chars(text)
  wrapping.at_spaces(safe, paragraph_width, word => F64(word.char_count())).join("\n") + "\n"
}

// A table with a column of labels, then `number_columns` aligned right, and then any remarks.
pub fn grid(rows: [List<Text>], number_columns: Size) -> Text {
  alignments = [unicode.Align.left] + List.filled(number_columns, unicode.Align.right)
  unicode.format_table(rows, alignments)
}

expect section("Title", [paragraph("a\u{1b}b"), "", grid([["x", "1"], ["yy", "22"]], 1)])
  == "Title\n  a\u{fffd}b\n\n  x    1\n  yy  22\n"

expect section("Title", [""]) == ""

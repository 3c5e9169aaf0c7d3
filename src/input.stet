// Reads an audit from CSV text.
import csv
import unicode
import ./audit { Audit, Duplicate, Finding }
import ./names { is_blank, name_key }

pub type Source = checked | findings | duplicates
pub data BadInput { source: Source, line: Int, message: Text }

pub fn read_audit(checked_csv: Str, findings_csv: Str, duplicates_csv: Str? = none) -> Audit {
  var auditors = Spellings {}, defects = Spellings {}, categories = Spellings {}
  var audit = Audit { checked: Map(), findings: [] }
  each_row(checked_csv, :checked, ["auditor", "page"], row => {
    auditor = auditors.add(row.required("auditor"))
    audit.checked.get_or_insert(auditor, Set()).add(row.required("page"))
  })

  each_row(findings_csv, :findings, ["auditor", "page", "defect"], optional: ["category"], row => {
    name = row.required("auditor")
    auditor = auditors.find(name) else fail row.problem("\"{name}\" has no checked pages listed")
    audit.findings.push(Finding {
      auditor,
      page: row.required("page"),
      defect: defects.add(row.required("defect")),
      category: row.optional("category").map(category => categories.add(category)),
    })
  })

  if duplicates_csv is some(text) { audit.duplicates = read_duplicates(text, defects) }
  audit
}

// An unknown id is refused, since a mistyped one would hide an overlap and inflate the estimate.
fn read_duplicates(text: Str, defects: Spellings) -> List<Duplicate> {
  var duplicates = List<Duplicate>()
  each_row(text, :duplicates, ["defect", "same_as"], row => {
    duplicates.push(Duplicate {
      defect: reported_defect(row, "defect", defects),
      same_as: reported_defect(row, "same_as", defects),
    })
  })

  duplicates
}

fn reported_defect(row: Row, column: Str, defects: Spellings) -> Text {
  id = row.required(column)
  defects.find(id) else fail row.problem("nobody reported a defect \"{id}\"")
}

fn trim(cell: Str) -> Str { unicode.trim_where(cell, is_blank) }

// Gives names with the same key the spelling that came first.
type Spellings { by_key: Map<Text, Text> = Map() }

fn Spellings.add(edit self, name: Str) -> Text { @by_key.get_or_insert(name_key(name), name) }

fn Spellings.find(self, name: Str) -> Text? { @by_key.get(name_key(name)) }

type Row { source: Source, names: [Text], reader: read csv.Reader }

fn Row.optional(self, column: Str) -> Str? {
  cell = trim(@reader.row[try @names.find_where(name => name == column)])
  if cell.is_empty() { none } else { cell }
}

fn Row.required(self, column: Str) -> Str {
  @optional(column) else fail @problem("the \"{column}\" cell is blank")
}

fn Row.problem(self, message: Str) -> BadInput {
  BadInput { source: @source, line: @reader.line, message }
}

// The header is matched here, since csv.named_reader would refuse a short blank row, and two
// columns with the same name that nobody reads.
fn each_row(
  text: Str,
  source: Source,
  columns: [Str],
  optional: [Str] = [],
  handle: fn(Row) fails BadInput,
) {
  separator = separator_of(text, columns)
  strict = trim_around_quotes(text, separator)
  {
    var reader = csv.reader(strict, separator)
    names = read_header(edit reader)
    Row { source, names, reader }.check_header(columns, optional)
    while next_filled_row(edit reader) {
      row = Row { source, names, reader }
      if reader.row.size != names.size {
        fail row.problem("a row has a different number of cells than the header")
      }

      if row.is_header(columns) { fail row.problem("this row repeats the header") }
      handle(row)
    }
  } catch csv.ParseError(e) {
    fail BadInput { source, line: e.line, message: e.kind.message().text() }
  }
}

const separators: List<csv.Separator> = [',', ';', '\t', '|']

// The separator that finds the most of these columns in the header, or failing that, the most
// cells. Only the start of the text is copied for each try.
fn separator_of(text: Str, columns: [Str]) -> csv.Separator {
  separators.min_by(separator => {
    start = trim_around_quotes(text.first_bytes(100_000), separator)
    var reader = csv.reader(start, separator)
    names = read_header(edit reader) catch _ { [] }  // Quotes are misplaced if it's the wrong one.
    (-columns.count(column => names.has(column)), -names.size)
  }) else panic("there are separators to try")
}

fn trim_around_quotes(text: Str, separator: csv.Separator) -> Text {
  csv.repair(text, separator, csv.Leniency { trim_around_quotes: true })
}

fn read_header(edit reader: csv.Reader) -> List<Text> {
  _ = next_filled_row(edit reader)
  reader.row.map(name => name_key(name))
}

fn Row.check_header(self, columns: [Str], optional: [Str]) {
  if columns.first_where(column => not @names.has(column)) is some(missing) {
    fail @problem("there's no \"{missing}\" column")
  }

  if (columns + optional).any(column => @names.count(name => name == column) > 1) {
    fail @problem("two columns have the same name")
  }
}

// Joining files leaves their headers in. Skipping one isn't safe, since its columns may be in
// another order.
fn Row.is_header(self, columns: [Str]) -> Bool {
  columns.all(column => @optional(column) is some(cell) and @names.has(name_key(cell)))
}

// Skips rows whose cells are all blank, which spreadsheets often export.
fn next_filled_row(edit reader: csv.Reader) -> Bool {
  while reader.next() {
    if not reader.row.all(cell => trim(cell).is_empty()) { return true }
  }

  false
}

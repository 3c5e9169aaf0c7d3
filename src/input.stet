// Reads an audit from CSV text.
import csv
import unicode
import ./audit { Audit, Duplicate, Finding }

pub type Source = checked | findings | duplicates
pub data BadInput { source: Source, line: Int, message: Text }

pub fn read_audit(checked_csv: Str, findings_csv: Str, duplicates_csv: Str? = none) -> Audit {
  var auditors = Spellings {}, defects = Spellings {}, categories = Spellings {}
  var audit = Audit { checked: Map(), findings: [] }
  each_row(checked_csv, :checked, ["auditor", "page"], row => {
    auditor = auditors.add(row.required("auditor"))
    audit.checked.get_or_insert(auditor, Set()).add(row.required("page"))
  })

  each_row(findings_csv, :findings, ["auditor", "page", "defect"], row => {
    name = row.required("auditor")
    auditor = auditors.find(name) else fail row.problem("\"{name}\" has no checked pages listed")
    audit.findings.push(Finding {
      auditor,
      page: row.required("page"),
      defect: defects.add(row.required("defect")),
      category: row.optional("category").map(category => categories.add(category)),
    })
  })

  if duplicates_csv is some(text) { audit.duplicates = read_duplicates(text, defects) }
  audit
}

// An unknown id is refused, since a mistyped one would hide an overlap and inflate the estimate.
fn read_duplicates(text: Str, defects: Spellings) -> List<Duplicate> {
  var duplicates = List<Duplicate>()
  each_row(text, :duplicates, ["defect", "same_as"], row => {
    duplicates.push(Duplicate {
      defect: reported_defect(row, "defect", defects),
      same_as: reported_defect(row, "same_as", defects),
    })
  })

  duplicates
}

fn reported_defect(row: Row, column: Str, defects: Spellings) -> Text {
  id = row.required(column)
  defects.find(id) else fail row.problem("nobody reported a defect \"{id}\"")
}

// Gives names that differ only in case the spelling that came first. Pages don't go through this,
// since case can matter in a URL.
type Spellings { by_key: Map<Text, Text> = Map() }

fn Spellings.add(edit self, name: Str) -> Text {
  @by_key.get_or_insert(unicode.name_key(name), name)
}

fn Spellings.find(self, name: Str) -> Text? { @by_key.get(unicode.name_key(name)) }

type Row { source: Source, reader: read csv.Reader }

fn Row.optional(self, column: Str) -> Str? {
  cell = unicode.trim(try @reader.get(column))
  if cell.is_empty() { none } else { cell }
}

fn Row.required(self, column: Str) -> Str {
  @optional(column) else fail @problem("the \"{column}\" cell is blank")
}

fn Row.problem(self, message: Str) -> BadInput {
  BadInput { source: @source, line: @reader.line, message }
}

// Skips rows whose cells are all blank, which spreadsheets often export.
fn each_row(text: Str, source: Source, columns: [Str], handle: fn(Row) fails BadInput) {
  {
    var reader = csv.named_reader(text, csv.guess_separator(text))
    reader.rename_columns(name => unicode.name_key(name))
    if columns.first_where(column => not reader.names.has(column)) is some(missing) {
      fail BadInput { source, line: reader.line, message: "there's no \"{missing}\" column" }
    }

    while reader.next() {
      if not reader.row.all(cell => cell.is_blank()) { handle(Row { source, reader }) }
    }
  } catch csv.ParseError(e) {
    fail BadInput { source, line: e.line, message: e.kind.message().text() }
  }
}

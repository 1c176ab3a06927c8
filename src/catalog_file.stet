// Reads a catalog, which has a compound on each row.
import csv
import unicode
import ./catalog { Catalog, Compound }
import ./formula { FormulaError }
import ./line_breaks { has_any_break, has_cr_or_lf, has_unusual_break }

// A trimer of this many atoms of the heaviest element still fits in a Mass. Titin has 540,000.
const max_atoms = 10_000_000

// These spell elements, but are far likelier to stand where a formula is missing.
const placeholders: List<Text> = ["NaN", "ND", "UNK", "UNKNOWN"]

pub type Problem =
  | bad_csv(csv.ErrorKind)
  | unusual_line_break
  | rows_in_quotes
  | missing_columns
  | blank_name
  | line_break_in_name  // At the prompt, it would be two commands.
  | missing_formula(Text)
  | bad_formula(FormulaError)
  | too_many_atoms

pub data BadRow { line: Int, problem: Problem }

pub BadRow is Shown {
  fn text(self) -> Text {
    reason = match @problem {
      :bad_csv(kind) => "{kind.message()}"
      :unusual_line_break => "lines have to end in LF or CR LF"
      :rows_in_quotes => "a quote takes in the next rows: remove it, or keep the cell on one line"
      :missing_columns => "expected a header with the columns name and formula"
      :blank_name => "the name is blank"
      :line_break_in_name => "the name has a line break"
      :missing_formula(placeholder) => "{placeholder} looks like a missing formula"
      :bad_formula(error) => "{error}"
      :too_many_atoms => "the formula has more than {max_atoms.with_commas()} atoms"
    }

    "line {@line}: {reason}"
  }
}

// It lists every bad row, so that a large catalog can be mended in one pass. A row that isn't valid
// CSV ends the list.
pub data BadCatalog { rows: List<BadRow> }

fn read_compound(name: Str, formula_text: Str) -> Compound {
  claim if succeeds {
    result.name == name and result.formula == formula.parse(formula_text)
  }

  if name.is_empty() { fail Problem.blank_name }
  if has_cr_or_lf(name) { fail Problem.line_break_in_name }
  if placeholders.has(formula_text) { fail Problem.missing_formula(formula_text) }
  parsed = formula.parse(formula_text) catch e { fail Problem.bad_formula(e) }
  if parsed.terms.sum(term => i128(term.count)) > max_atoms { fail Problem.too_many_atoms }
  Compound { name, formula: parsed }
}

// Two stray quotes, such as ditto marks, make one cell of all that's between them. If the joined
// row is as wide as the others, that cell has at least a whole row's separators.
fn has_rows_in_quotes(cells: [Text], separator: csv.Separator) -> Bool {
  cells.any(cell => has_any_break(cell) and cell.split(separator).count() >= cells.size)
}

type Columns { name: Size, formula: Size }

fn has_next_row(reader: csv.Reader) -> Bool {
  var ahead = copy reader
  ahead.next()
}

// Checks the header that the reader has just read, and finds the columns in it.
fn read_header(edit reader: csv.Reader, separator: csv.Separator) -> Columns {
  // Rows that run into the header would pass for more columns. Any others have too many cells.
  if has_unusual_break(reader.names.join(",")) { fail Problem.unusual_line_break }
  if has_rows_in_quotes(reader.names, separator) { fail Problem.rows_in_quotes }

  is_wrapped = reader.names.any(name => has_any_break(name))
  reader.rename_columns(name => name.trim().lower_ascii())
  columns = Columns {
    name: reader.names.find("name") else fail Problem.missing_columns,
    formula: reader.names.find("formula") else fail Problem.missing_columns,
  }

  // A header that took in every row may have any width, since no row is left to differ from it.
  if is_wrapped and not has_next_row(reader) { fail Problem.rows_in_quotes }
  columns
}

fn Columns.read_row(self, cells: [Text], separator: csv.Separator) -> Compound {
  if has_rows_in_quotes(cells, separator) { fail Problem.rows_in_quotes }
  read_compound(unicode.trim(cells[@name]), cells[@formula].trim())
}

spec fn rows_of(text: Str) -> List<List<List<u8>>> {
  csv.table_of(text.trim_prefix("\u{feff}").bytes, csv.guess_separator(text))
}

// Reads CSV or TSV whose header has the columns name and formula.
pub fn parse(text: Str) -> Catalog {
  // Each row after the header gives one compound.
  claim if succeeds { result.size() == rows_of(text).size - 1 }

  var compounds = Catalog(), bad_rows = List<BadRow>()
  {
    separator = csv.guess_separator(text)
    var reader = csv.named_reader(text, separator)
    columns = read_header(edit reader, separator) catch Problem(problem) {
      fail BadCatalog { rows: [BadRow { line: reader.line, problem }] }
    }

    while reader.next() {
      invariant if bad_rows.is_empty() {
        1 + compounds.size() + csv.table_of(reader.remaining(), reader.separator_byte()).size
          == rows_of(text).size
      }

      compounds.add(columns.read_row(reader.row, separator)) catch problem {
        bad_rows.push(BadRow { line: reader.line, problem })
      }
    }
  } catch csv.ParseError(e) {
    bad_rows.push(BadRow { line: e.line, problem: :bad_csv(e.kind) })
  }

  if not bad_rows.is_empty() { fail BadCatalog { rows: bad_rows } }
  compounds
}

const built_in_text: Str = embed "compounds.csv"

pub fn built_in() -> Catalog {
  parse(built_in_text) catch _ { panic("the built-in catalog is valid") }
}

// Chemical formulas as text, such as C6H12O6 or CH3COOH.
import ./elements { Element }

part proofs/formula

pub type Count = Int where it >= 1
pub data Term { element: Element, count: Count }

// The terms are in the order they were written, and an element may be in several of them.
pub data Formula { terms: List<Term> }

pub type FormulaError =
  | empty
  | unexpected(Text)  // It holds the rest of the formula.
  | unknown_element(Text)
  | bad_count(Text)

pub FormulaError is Shown {
  fn text(self) -> Text {
    match self {
      :empty => "the formula is empty"
      :unexpected(rest) => "expected an element at \"{rest}\""
      :unknown_element(symbol) => "{symbol} isn't in the table of elements"
      :bad_count(digits) => "{digits} isn't a valid count"
    }
  }
}

const lower_case = ascii_set("abcdefghijklmnopqrstuvwxyz")
const decimal_digits = ascii_set("0123456789")

// True if `text` is the term's symbol and then its count, which may be left out if it's 1.
pub spec fn spells_term(text: [u8], term: Term) -> Bool {
  text == term.element.symbol.bytes + decimal(term.count)
    or (term.count == 1 and text == term.element.symbol.bytes)
}

// True if `text` is these terms, in order, and nothing else.
pub spec fn spells(text: [u8], terms: [Term]) -> Bool {
  decreases terms.size

  last = terms.last() else return text.size == 0
  any cut in 0..text.size {
    spells(text[..cut], terms[..terms.size - 1]) and spells_term(text[cut..], last)
  }
}

pub spec fn written_term(term: Term) -> [u8] {
  if term.count > 1 {
    term.element.symbol.bytes + decimal(term.count)
  } else {
    term.element.symbol.bytes
  }
}

pub spec fn written(terms: [Term]) -> [u8] { terms.flat_map(term => written_term(term)) }

// Reads the term that starts at `start`, and returns it with the position after it.
fn read_term(text: [u8], start: Size) -> (Term, Size) {
  require start < text.size

  claim if succeeds {
    start < result.1 <= text.size and spells_term(text[start..result.1], result.0)
  }

  claim every term: Term {
    if is_written_at(text, start, term) {
      succeeds and result.0 == term and result.1 == start + written_term(term).size
    }
  }

  if text[start] is not 'A'..='Z' { fail FormulaError.unexpected(text[start..].utf8_lossy()) }
  symbol_end = text.skip(start + 1, lower_case)
  symbol = text[start..symbol_end]
  element = Element.from_symbol(symbol) else fail FormulaError.unknown_element(symbol.utf8_lossy())

  prove every term: Term {
    if is_written_at(text, start, term) { term.element == element }
  } by {
    elements.symbols_differ(term.element, element)
  }

  end = text.skip(symbol_end, decimal_digits)
  if end == symbol_end { return (Term { element, count: 1 }, end) }

  // A leading zero is refused, since it's most likely a mistyped O, as in C6H12O06 or C02.
  digits = text[symbol_end..end]
  if digits[0] != '0' and digits.parse_digits(10) is some(count) and count >= 1 {
    proof one_decimal(digits)
    return (Term { element, count }, end)
  }

  fail FormulaError.bad_count(digits.utf8_lossy())
}

pub fn parse(text: Str) -> Formula {
  // Only symbols from the table, with positive counts, are accepted.
  claim if succeeds { spells(text.bytes, result.terms) }

  // Whatever `write` gives is accepted, as the formula that was written.
  claim every formula: Formula {
    if formula.terms.size > 0 and text.bytes == written(formula.terms) {
      succeeds and result == formula
    }
  }

  if text.is_empty() { fail FormulaError.empty }

  var terms = List<Term>(), at: Size = 0
  while at < text.size {
    invariant every formula: Formula {
      if text.bytes == written(formula.terms) { has_read(formula.terms, terms, at) }
    }

    (term, end) = read_term(text.bytes, at)
    terms.push(term)
    at = end
  }

  Formula { terms }
}

// A count of 1 is left out.
pub fn Formula.write(self) -> Text {
  claim result.bytes == written(@terms)

  var text = ""
  for term in @terms {
    text.add(term.element.symbol)
    if term.count > 1 { text.add_int(term.count) }
  }

  text
}

pub proof fn written_formula_reads_back(formula: Formula) {
  require formula.terms.size > 0

  claim parse(formula.write()) == formula
}

// Chemical formulas as text, such as C6H12O6 or CH3COOH.
import ./elements { Element }

pub type Count = Int where it >= 1
pub data Term { element: Element, count: Count }

// The terms are in the order they were written, and an element may be in several of them.
pub data Formula { terms: List<Term> }

pub type FormulaError =
  | empty
  | unexpected(Text)  // It holds the rest of the formula.
  | unknown_element(Text)
  | bad_count(Text)

pub FormulaError is Shown {
  fn text(self) -> Text {
    match self {
      :empty => "the formula is empty"
      :unexpected(rest) => "expected an element at \"{rest}\""
      :unknown_element(symbol) => "{symbol} isn't in the table of elements"
      :bad_count(digits) => "{digits} isn't a valid count"
    }
  }
}

const lower_case = ascii_set("abcdefghijklmnopqrstuvwxyz")
const decimal_digits = ascii_set("0123456789")

// Reads the term that starts at `start`, and returns it with the position after it.
fn read_term(text: [u8], start: Size) -> (Term, Size) {
  require start < text.size

  if text[start] is not 'A'..='Z' { fail FormulaError.unexpected(text[start..].utf8_lossy()) }
  symbol_end = text.skip(start + 1, lower_case)
  symbol = text[start..symbol_end]
  element = Element.from_symbol(symbol) else fail FormulaError.unknown_element(symbol.utf8_lossy())

  end = text.skip(symbol_end, decimal_digits)
  if end == symbol_end { return (Term { element, count: 1 }, end) }

  // A leading zero is refused, since it's most likely a mistyped O, as in C6H12O06 or C02.
  digits = text[symbol_end..end]
  if digits[0] != '0' and digits.parse_digits(10) is some(count) and count >= 1 {
    return (Term { element, count }, end)
  }

  fail FormulaError.bad_count(digits.utf8_lossy())
}

pub fn parse(text: Str) -> Formula {
  if text.is_empty() { fail FormulaError.empty }

  var terms = List<Term>(), at: Size = 0
  while at < text.size {
    (term, end) = read_term(text.bytes, at)
    terms.push(term)
    at = end
  }

  Formula { terms }
}

// A count of 1 is left out.
pub fn Formula.write(self) -> Text {
  var text = ""
  for term in @terms {
    text.add(term.element.symbol)
    if term.count > 1 { text.add_int(term.count) }
  }

  text
}

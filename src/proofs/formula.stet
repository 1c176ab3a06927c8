// The lemmas behind the claims of `parse`.
part of formula

// True if the term is written at `start`, and is followed by another symbol or by nothing.
spec fn is_written_at(text: [u8], start: Int, term: Term) -> Bool {
  end = start + written_term(term).size
  appears_at(text, written_term(term), start) and (end == text.size or 'A' <= text[end] <= 'Z')
}

// True if the runs of letters and digits at `start` are this term's symbol and count.
spec fn scans_as(text: [u8], start: Int, term: Term) -> Bool {
  symbol_end = start + term.element.symbol.size
  end = start + written_term(term).size
  0 <= start < symbol_end <= end <= text.size
    and 'A' <= text[start] <= 'Z'
    and text.skip(start + 1, lower_case) == symbol_end
    and text[start..symbol_end] == term.element.symbol.bytes
    and text.skip(symbol_end, decimal_digits) == end
    and if term.count == 1 {
      end == symbol_end
    } else {
      end > symbol_end
        and text[symbol_end] != '0'
        and text[symbol_end..end].parse_digits(10) == term.count
    }
}

proof fn written_term_scans(text: [u8], start: Int, term: Term) {
  about is_written_at(text, start, term)
  claim if is_written_at(text, start, term) { scans_as(text, start, term) }

  elements.symbol_shape(term.element)
}

proof fn starts_with_capital(terms: [Term]) {
  claim if terms.size > 0 { written(terms).size > 0 and 'A' <= written(terms)[0] <= 'Z' }

  if terms.size > 0 {
    elements.symbol_shape(terms[0].element)
    prove written(terms) == written_term(terms[0]) + written(terms[1..])
  }
}

// True if `done` is the first terms of `all`, and they're written in `at` bytes.
spec fn has_read(all: [Term], done: [Term], at: Int) -> Bool {
  done.size <= all.size and done == all[..done.size] and at == written(done).size
}

proof fn next_is_written(all: [Term], done: [Term], at: Int) {
  about has_read(all, done, at)
  claim if has_read(all, done, at) { (done.size < all.size) == (at < written(all).size) }
  claim if has_read(all, done, at) and done.size < all.size {
    is_written_at(written(all), at, all[done.size])
      and has_read(all, done + [all[done.size]], at + written_term(all[done.size]).size)
  }

  if has_read(all, done, at) and done.size < all.size {
    next = all[done.size]
    rest = all[done.size + 1..]
    elements.symbol_shape(next.element)
    starts_with_capital(rest)
  }
}

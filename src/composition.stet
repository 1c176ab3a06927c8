// How many atoms of each element something has.
import ./elements { Element, Mass }
import ./formula { Formula, Term }

const element_count = Element.all.size

// A count can be negative, when more atoms were removed than there were.
pub type Composition { counts: [Int; element_count] }

pub fn Composition.empty() -> Composition { Composition { counts: [0; element_count] } }

pub fn Composition.of(formula: Formula) -> Composition {
  claim every element: Element {
    result.count(element)
      == formula.terms.sum(term => if term.element == element { term.count } else { 0 })
  }

  var atoms = Composition.empty()
  for term in formula.terms { atoms.counts[Int(term.element)] += term.count }
  atoms
}

pub fn Composition.count(self, element: Element) -> Int { @counts[Int(element)] }

// Adds `copies` of the other composition, or removes them if that's negative.
pub fn Composition.add(edit self, other: Composition, copies: Int) {
  claim every element: Element {
    @count(element) == (old self).count(element) + copies * other.count(element)
  }

  for at in 0..element_count { @counts[at] += copies * other.counts[at] }
}

// True if something could be made of this: it has an atom, and no count is negative.
pub fn Composition.is_possible(self) -> Bool {
  claim result
    == ((every element: Element { @count(element) >= 0 })
      and (any element: Element { @count(element) > 0 }))

  Element.all.all(element => @count(element) >= 0)
    and Element.all.any(element => @count(element) > 0)
}

pub fn Composition.mass(self) -> Mass {
  claim result.units == Element.all.sum(element => element.mass.units * @count(element))

  // Something that exists weighs at least as much as any one of its atoms.
  claim if @is_possible() {
    every element: Element {
      if @count(element) > 0 { result >= element.mass > 1 }
    }
  }

  Element.all.sum(element => element.mass * @count(element))
}

// In Hill notation, carbon and hydrogen come first if there's any carbon, and the other elements
// are in alphabetical order.
pub fn Composition.hill_formula(self) -> Formula {
  require @is_possible()

  claim every term in result.terms { term.count == @count(term.element) }
  claim every element: Element {
    result.terms.count(term => term.element == element) == if @count(element) > 0 { 1 } else { 0 }
  }

  var present = Element.all.filter(element => @count(element) > 0)
  prove every element: Element { Element.all.count(other => other == element) == 1 }

  if @count(:carbon) > 0 {
    present.sort_by(element => (element != :carbon, element != :hydrogen))
  }

  prove every element: Element {
    present.count(other => other == element) == if @count(element) > 0 { 1 } else { 0 }
  }

  Formula { terms: present.map(element => Term { element, count: @count(element) }) }
}

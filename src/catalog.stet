// The compounds that can be picked, and finding them by part of a name.
import unicode
import extra/fuzzy
import ./formula { Formula }

pub data Compound { name: Text, formula: Formula }

// The names are a list of their own, since that's what the fuzzy search takes.
pub type Catalog { names: List<Text> = [], formulas: List<Formula> = [] }
  where names.size == formulas.size

pub fn Catalog.new() -> Catalog { Catalog {} }

pub fn Catalog.add(edit self, take compound: Compound) {
  claim @names == old @names + [old compound.name]
    and @formulas == old @formulas + [old compound.formula]

  Compound { name, formula } = take compound
  @names.push(name)
  @formulas.push(formula)
}

pub fn Catalog.size(self) -> Size { @names.size }

fn Catalog.compound(self, at: Size) -> Compound {
  Compound { name: @names[at], formula: @formulas[at] }
}

pub fn Catalog.all(self) -> List<Compound> {
  claim result.size == @size() and every at, compound in result { compound == @compound(at) }

  List.filled_by(@size(), at => @compound(at))
}

// Returns the compounds that have exactly this name, apart from case.
pub fn Catalog.named(self, typed: Str) -> List<Compound> {
  claim every compound in result { unicode.name_key(compound.name) == unicode.name_key(typed) }
  claim result.size == @names.count(name => unicode.name_key(name) == unicode.name_key(typed))

  key = unicode.name_key(typed)
  var found = List<Compound>()
  for at, name in @names {
    if unicode.name_key(name) == key { found.push(@compound(at)) }
  }

  found
}

// `best` is the first few of `total` matches.
pub data SearchResult { best: List<Compound>, total: Size }

// Returns the positions of the names that have the typed letters in order, with the best first.
fn Catalog.ranked(self, typed: Str) -> List<Size> {
  // A capital letter would make the query sensitive to case.
  fuzzy.query(unicode.lower(typed)).best_match_indexes(@names, @names.size)
}

pub fn Catalog.search(self, typed: Str, max_results: Size) -> SearchResult {
  // Every match is counted, and is only left out if there's no more room after better ones.
  claim result.total == @ranked(typed).size and result.best.size == min(result.total, max_results)
  claim every place, compound in result.best { compound == @compound(@ranked(typed)[place]) }

  ranked = @ranked(typed)
  SearchResult {
    best: ranked.first_items(max_results).map(at => @compound(at)),
    total: ranked.size,
  }
}

pub fn Catalog.matching_names(self, typed: Str) -> List<Text> {
  @ranked(typed).map(at => @names[at])
}

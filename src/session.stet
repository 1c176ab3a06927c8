// The shell's state, and the text that answers each command. It uses no ports.
import ./catalog { Catalog, Compound }
import ./composition { Composition }
import ./ions { Ion }
import ./recipes { ChargeLimit, Polarity }
import ./report

const max_choices = 10

pub data Settings { max_charge: ChargeLimit, polarity: Polarity }

pub type Session {
  catalog: Catalog,
  settings: Settings,
  choices: List<Compound> = [],  // These stay after a pick, so that another can be tried.
  picked: Compound? = none,
}

pub type Refusal = no_match(Text) | no_choice(Int) | no_compound

pub Refusal is Shown {
  fn text(self) -> Text {
    match self {
      :no_match(typed) => "no compound matches \"{typed}\""
      :no_choice(number) => "there's no choice {number} to pick"
      :no_compound => "pick a compound first, by typing part of its name"
    }
  }
}

pub fn Session.new(take catalog: Catalog, settings: Settings) -> Session {
  Session { catalog, settings }
}

// A whole name or an only match is picked at once. Otherwise the best matches are offered.
pub fn Session.search(edit self, typed: Str) -> Text {
  @choices = []
  named = @catalog.named(typed)
  matches = if named.is_empty() {
    @catalog.search(typed, max_choices)
  } else {
    catalog.Matches { best: named, total: named.size }
  }

  match matches.best {
    [] => fail Refusal.no_match(typed)
    [only] => @pick(only)
    else => {
      @choices = matches.best
      report.choices(matches)
    }
  }
}

pub fn Session.choose(edit self, number: Int) -> Text {
  compound = @choices.get(number - 1) else fail Refusal.no_choice(number)
  @pick(compound)
}

fn Session.pick(edit self, compound: Compound) -> Text {
  @picked = compound
  @ion_report(compound)
}

pub fn Session.set_charge(edit self, max_charge: ChargeLimit) -> Text {
  @settings.max_charge = max_charge
  @after_new_ions("The highest charge is {max_charge}.\n")
}

pub fn Session.set_mode(edit self, polarity: Polarity) -> Text {
  @settings.polarity = polarity
  @after_new_ions("The mode is {polarity.name}.\n")
}

fn Session.after_new_ions(self, news: Str) -> Text {
  compound = @picked else return news
  news + @ion_report(compound)
}

pub fn Session.show_ions(self) -> Text { @ion_report(@picked else fail Refusal.no_compound) }

fn Session.expected_ions(self, compound: Compound) -> List<Ion> {
  ions.expected(Composition.of(compound.formula), @settings.max_charge, @settings.polarity)
}

fn Session.ion_report(self, compound: Compound) -> Text {
  expected = @expected_ions(compound)
  report.heading(compound)
    + "{expected.size.with_noun("ion", "ions")} in {@settings.polarity.name} mode, with charges up to {@settings.max_charge}\n"
    + report.ion_table(expected)
}

// The shell's state, and the text that answers each command. It uses no ports.
import printf
import unicode
import ./annotation { AnnotatedPeak }
import ./catalog { Catalog, Compound }
import ./composition { Composition }
import ./floors { Floor, LoadedPeaks, SiftedPeaks }
import ./ions
import ./peaks { PeakList, Tolerance }
import ./recipes { ChargeLimit, Polarity }
import ./report

const max_choices = 10

// A number this short is taken for a choice, unless it's a whole name. A longer one may be part of
// a name such as CPD-4217.
const max_choice_digits = 2

pub data Settings {
  max_charge: ChargeLimit,
  polarity: Polarity,
  tolerance: Tolerance,
  floor: Floor,
}

pub type Session {
  catalog: Catalog,
  settings: Settings,
  choices: List<Compound> = [],  // These stay after a pick, so that another can be tried.
  picked: Compound? = none,
  loaded: LoadedPeaks? = none,
}
  // The peaks are never left sifted by an earlier floor.
  claim if @loaded is some(loaded) { loaded.sifted.floor == @settings.floor }

pub type Refusal = no_match(Text) | no_choice(Int) | no_compound | no_peaks

pub Refusal is Shown {
  fn text(self) -> Text {
    match self {
      :no_match(typed) => "no compound matches \"{typed}\""
      :no_choice(number) => "there's no choice {number} to pick"
      :no_compound => "pick a compound first, by typing part of its name"
      :no_peaks => "no peak list is loaded"
    }
  }
}

// True if the reply ends with the hits of the picked compound, for the peaks and settings that the
// session has now. Nothing is owed until there's both a compound and a peak list.
spec fn Session.has_hits_shown(self, reply: [u8]) -> Bool {
  (some(compound), some(loaded)) = (@picked, @loaded) else return true
  expected =
    ions.expected(Composition.of(compound.formula), @settings.max_charge, @settings.polarity)
  reply.ends_with(report.hit_table(expected, loaded, @settings.tolerance))
}

pub fn Session.new(take catalog: Catalog, settings: Settings) -> Session {
  claim result.settings == settings and result.picked is none and result.loaded is none

  Session { catalog, settings }
}

pub fn Session.catalog_size(self) -> Size { @catalog.size() }

// Takes a number as a choice from the latest list, and anything else as part of a name.
pub fn Session.select(edit self, typed: Str) -> Text {
  // I only get a compound by its whole name, or by its number in the list that I was offered.
  claim if @picked != old @picked {
    @picked is some(compound)
      and (unicode.name_key(compound.name) == unicode.name_key(typed)
        or (typed.parse_digits(10) is some(choice) and (old @choices).get(choice - 1) == compound))
  }

  number = typed.parse_digits(10) else return @search(typed)
  is_offered = typed == "{number}" and 1 <= number <= @choices.size
  may_be_name = typed.size > max_choice_digits or not @catalog.named(typed).is_empty()
  if may_be_name and not is_offered { @search(typed) } else { @choose(number) }
}

// A whole name is picked at once. Otherwise the best matches are offered, since even an only match
// may be another compound than the one that's wanted.
fn Session.search(edit self, typed: Str) -> Text {
  claim identical(self, Session { ..old self, choices: @choices, picked: @picked })
  claim if succeeds and @choices.is_empty() {
    @picked is not none and @has_hits_shown(result)
  } else {
    @picked == old @picked
  }

  claim if @picked != old @picked {
    @picked is some(compound) and unicode.name_key(compound.name) == unicode.name_key(typed)
  }

  // I get what has that whole name, or else the best ten matches. It only fails if there are none.
  claim match @catalog.named(typed) {
    [] => @choices == @catalog.search(typed, 10).best and fails == @choices.is_empty()
    [only] => succeeds and @picked == only
    else => succeeds and @choices == @catalog.named(typed)
  }

  @choices = []
  named = @catalog.named(typed)
  if named is [only] { return @pick(only) }

  found = if named.is_empty() {
    @catalog.search(typed, max_choices)
  } else {
    catalog.SearchResult { best: named, total: named.size }
  }

  if found.best.is_empty() { fail Refusal.no_match(typed) }
  @choices = found.best
  report.choices(found)
}

// Tab offers every match, since it fills in the prefix that they share. With only the best few,
// that prefix could rule out the compound that's wanted.
pub fn Session.completions(self, typed: Str) -> List<Text> { @catalog.matching_names(typed) }

fn Session.choose(edit self, number: Int) -> Text {
  claim succeeds == (1 <= number <= @choices.size)
  claim if succeeds {
    identical(self, Session { ..old self, picked: @choices[number - 1] })
      and @has_hits_shown(result)
  } else {
    identical(self, old self)
  }

  compound = @choices.get(number - 1) else fail Refusal.no_choice(number)
  @pick(compound)
}

fn Session.pick(edit self, compound: Compound) -> Text {
  @picked = compound
  @show_compound(compound, :both)
}

pub fn Session.set_charge(edit self, max_charge: ChargeLimit) -> Text {
  claim identical(self, Session { ..old self, settings: Settings { ..old @settings, max_charge } })
  claim @has_hits_shown(result)

  @settings.max_charge = max_charge
  @after_change("The highest charge is {max_charge}.\n", :both)
}

pub fn Session.set_mode(edit self, polarity: Polarity) -> Text {
  claim identical(self, Session { ..old self, settings: Settings { ..old @settings, polarity } })
  claim @has_hits_shown(result)

  @settings.polarity = polarity
  @after_change("The mode is {polarity.name}.\n", :both)
}

pub fn Session.set_tolerance(edit self, tolerance: Tolerance) -> Text {
  claim identical(self, Session { ..old self, settings: Settings { ..old @settings, tolerance } })
  claim @has_hits_shown(result)

  @settings.tolerance = tolerance
  @after_change("The tolerance is {report.tolerance_text(tolerance)}.\n", :hits)
}

pub fn Session.set_floor(edit self, floor: Floor) -> Text {
  claim identical(self, Session {
    ..old self,
    settings: Settings { ..old @settings, floor },
    loaded: @loaded,
  })

  // No floor loses a peak, so a lower one brings it back.
  claim @loaded?.name == (old @loaded)?.name and @loaded?.sifted.all == (old @loaded)?.sifted.all
  claim @has_hits_shown(result)

  @settings.floor = floor
  if edit @loaded is some(loaded) { loaded.sifted = SiftedPeaks(loaded.sifted.all, floor) }
  @after_change("The floor is {floor}.\n", :hits)
}

pub fn Session.load(edit self, file_name: Str, take observed: PeakList) -> Text {
  claim identical(self, Session { ..old self, loaded: @loaded })
  claim @loaded is some(loaded) and loaded.sifted.all.value == old observed
  claim @has_hits_shown(result)

  name = printf.replace_control_chars(file_name)
  news = "Loaded {observed.peaks.size.with_noun("peak", "peaks")} from {name}.\n"
  @loaded = LoadedPeaks { name, sifted: SiftedPeaks(Frozen.of(observed), @settings.floor) }
  @after_change(news, :hits)
}

pub fn Session.unload(edit self) -> Text {
  claim identical(self, Session { ..old self, loaded: none })

  loaded = @loaded.take() else fail Refusal.no_peaks
  "Unloaded {loaded.name}.\n"
}

pub fn Session.show_ions(self) -> Text {
  @show_compound(@picked else fail Refusal.no_compound, :ions)
}

pub fn Session.show_hits(self) -> Text {
  claim succeeds == (@picked is not none and @loaded is not none)
  claim if succeeds { @has_hits_shown(result) }

  compound = @picked else fail Refusal.no_compound
  if @loaded is none { fail Refusal.no_peaks }
  @show_compound(compound, :hits)
}

fn Session.annotate(self, loaded: LoadedPeaks) -> List<AnnotatedPeak> {
  annotation.annotate(
    @catalog, @settings.max_charge, @settings.polarity, loaded.sifted, @settings.tolerance,
  )
}

pub fn Session.show_annotation(self) -> Text {
  claim succeeds == (@loaded is not none)
  claim if succeeds and @loaded is some(loaded) {
    result == report.annotation_table(@annotate(loaded), loaded, @settings.tolerance)
  }

  loaded = @loaded else fail Refusal.no_peaks
  report.annotation_table(@annotate(loaded), loaded, @settings.tolerance)
}

pub fn Session.annotation_csv(self) -> report.CsvFile {
  claim succeeds == (@loaded is not none)
  claim if succeeds and @loaded is some(loaded) {
    result == report.annotation_csv(@annotate(loaded))
  }

  loaded = @loaded else fail Refusal.no_peaks
  report.annotation_csv(@annotate(loaded))
}

type Tables = ions | hits | both

// Returns the news of a change, and then the tables that it affects, if there are any to show.
fn Session.after_change(self, news: Str, affected: Tables) -> Text {
  compound = @picked else return news
  if affected is :hits and @loaded is none { return news }
  news + @show_compound(compound, affected)
}

// The hits come last, so that they stay on the screen. They're left out if no peaks are loaded.
fn Session.show_compound(self, compound: Compound, tables: Tables) -> Text {
  claim if @picked == compound and tables is not :ions { @has_hits_shown(result) }

  Settings { max_charge, polarity, tolerance, .. } = @settings
  expected = ions.expected(Composition.of(compound.formula), max_charge, polarity)
  var text = report.heading(compound)
  text.add(
    "{expected.size.with_noun("ion", "ions")} in {polarity.name} mode, with charges up to {max_charge}\n"
  )
  if tables is :ions | :both { text.add(report.ion_table(expected)) }
  if tables is :hits | :both and @loaded is some(loaded) {
    if tables is :both { text.add("\n") }
    text.add(report.hit_table(expected, loaded, tolerance))
  }

  text
}

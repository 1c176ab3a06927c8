// A plain model of a whole session, for shell_tests/against_model.tests. It uses none of the
// program's code.
import ./model { Atoms }

// Glycine and its isomer differ only in name, and ethane can't lose water by itself. Water's
// ions only have carbon from an adduct.
pub table Compound | formula: Str | atoms: Atoms {
  glycine          | "C2H5NO2"    | Atoms { counts: [2, 5, 1, 2, 0, 0, 0] }
  nitroethane      | "C2H5NO2"    | Atoms { counts: [2, 5, 1, 2, 0, 0, 0] }
  ethane           | "C2H6"       | Atoms { counts: [2, 6, 0, 0, 0, 0, 0] }
  water            | "H2O"        | Atoms { counts: [0, 2, 0, 1, 0, 0, 0] }
}

// None of these is a whole name. Each has the compounds that it matches, with the best first.
pub table Part | matches: [Compound] {
  glycin       | [:glycine]
  nitro        | [:nitroethane]
  ntrthn       | [:nitroethane]
  than         | [:ethane, :nitroethane]
  zzz          | []
}

// The peaks are unsorted, some are repeated, and several are near the same ion. Some of the
// isotopic ones are the M+1 of another, one is an M+1 alone, and one is an ion with no carbon.
pub table PeakFile | positions: [F64] {
  narrow           | [98.0212, 76.0393, 74.0248, 76.0393, 76.0391, 31.0542, 29.0397, 500.0]
  wide             | [151.0713, 76.0412, 38.5233, 149.0571, 110.0014, 53.0359, 58.0287, 65.0164]
  isotopic         | [77.0427, 76.0393, 76.541, 75.0281, 74.0248, 76.0393, 33.0528, 19.0178, 20.0212]
  empty            | []
}

pub table Tolerance  | ppm: F64 {
  tight              | 0.5
  usual              | 5.0
  loose              | 3000.0
  wider_than_spacing | 20000.0
}

// A peak's intensity is its row's number, so these ignore from none of a file's peaks to all.
pub table Floor | typed: Str | value: F64? {
  off           | "off"      | none
  zero          | "0"        | 0.0
  one           | "1.0"      | 1.0
  between       | "35e-1"    | 3.5
  five          | "5"        | 5.0
  above_all     | "1E+01"    | 10.0
}

fn Floor.ignores(self, at: Int) -> Bool { @value is some(lowest) and F64(at) < lowest }

// Each of these is a way for a :load to be refused.
pub table BadLoad | line: Str {
  bad_row         | ":load bad"
  missing_file    | ":load missing"
  folder          | ":load ."
  no_name         | ":load"
  blank_name      | " :load  "
  tab_before_name | ":load\tnarrow"
}

type Charge = Int where 1 <= it <= 3
type Choice = Int where 0 <= it <= 3

pub type Step =
  | pick(Compound)
  | search(Part)
  | choose(Choice)
  | load(PeakFile)
  | load_badly(BadLoad)
  | unload
  | ppm(Tolerance)
  | floor(Floor)
  | charge(Charge)
  | mode(is_positive: Bool)
  | ions
  | hits
  | annotate
  | save

fn mode_name(is_positive: Bool) -> Str {
  if is_positive { "positive" } else { "negative" }
}

pub fn Step.line(self) -> Text {
  match self {
    :pick(compound) => compound.name
    :search(part) => part.name
    :choose(number) => "{number}"
    :load(file) => ":load {file.name}"
    :load_badly(way) => way.line
    :unload => ":unload"
    :ppm(tolerance) => ":ppm {tolerance.ppm}"
    :floor(floor) => ":floor {floor.typed}"
    :charge(charge) => ":charge {charge}"
    :mode(is_positive) => ":mode {mode_name(is_positive)}"
    :ions => ":ions"
    :hits => ":hits"
    :annotate => ":annotate"
    :save => ":save saved"
  }
}

// Returns the files that the steps need. A peak's intensity is its row's number, to tell it apart.
pub fn files() -> List<(Text, Text)> {
  compounds = Compound.all.map(compound => "{compound.name},{compound.formula}\n").join("")
  var found: List<(Text, Text)> = [
    ("catalog", "name,formula\n{compounds}"),
    ("bad", "76.0393\nx\n"),
  ]
  for file in PeakFile.all {
    rows = List.filled_by(file.positions.size, at => "{file.positions[at]} {at}\n")
    found.push((file.name, rows.join("")))
  }

  found
}

pub data Shell {
  offered: List<Compound> = [],
  picked: Compound? = none,
  loaded: PeakFile? = none,
  is_last_load_refused: Bool = false,
  ppm: F64 = 5.0,
  floor: Floor = :off,
  charge: Int = 2,
  is_positive: Bool = true,
  printed: List<Text> = [],   // Its numbers aren't rounded, and its columns aren't lined up.
  saved: List<Text>? = none,  // It has the saved file's rows, written as the printed ones are.
  refusals: Int = 0,
}

fn Shell.print_tables(edit self, has_ions: Bool, has_hits: Bool) {
  compound = @picked else return
  ions = model.ions(compound.atoms, @charge, @is_positive)
  @printed.push("{compound.name}: {compound.formula}, {compound.atoms.mass()} Da")
  @printed.push("{ions.size} ions in {mode_name(@is_positive)} mode, with charges up to {@charge}")
  if has_ions {
    @printed.push("ion formula m/z")
    for ion in ions {
      @printed.push("{ion.label} {ion.atoms.hill_formula()} {ion.mz}")
    }
  }

  if has_hits and @loaded is some(file) {
    rows = ions.flat_map(ion => hit_rows(ion, file, @ppm, @floor))
    if has_ions { @printed.push("") }
    @printed.push(
      "{rows.size.with_noun("hit", "hits")} within {@ppm} ppm in {file.name}" + @ignoring(file)
    )
    if rows.size > 0 { @printed.push("ion formula m/z observed ppm intensity 13C") }
    @printed.append(rows)
  }
}

fn Shell.ignoring(self, file: PeakFile) -> Text {
  if @floor is :off { return "" }
  count = file.rows().count(at => @floor.ignores(at))
  ", ignoring {count.with_noun("peak", "peaks")} under {@floor.typed}"
}

// Returns the numbers of the file's rows, by m/z.
fn PeakFile.rows(self) -> List<Int> {
  List.filled_by(@positions.size, at => at).sorted_by(at => @positions[at])
}

fn PeakFile.error(self, at: Int, expected: F64) -> F64 {
  (@positions[at] - expected) / expected * 1e6
}

fn PeakFile.rows_near(self, expected: F64, ppm: F64, floor: Floor) -> List<Int> {
  @rows().filter(at => not floor.ignores(at) and @error(at, expected).abs() <= ppm)
}

fn carbon_13(ion: model.Ion, file: PeakFile, at: Int, ppm: F64, floor: Floor) -> Str {
  heavier = ion.m_plus_one() else return "n/a"
  if file.rows_near(heavier, ppm, floor).any(other => other != at) { "yes" } else { "no" }
}

fn hit_rows(ion: model.Ion, file: PeakFile, ppm: F64, floor: Floor) -> List<Text> {
  file.rows_near(ion.mz, ppm, floor).map(at => {
    "{ion.label} {ion.atoms.hill_formula()} {ion.mz} {file.positions[at]} {file.error(at, ion.mz)} "
      + "{at} {carbon_13(ion, file, at, ppm, floor)}"
  })
}

data Row { at: Int, compound: Compound, ion: model.Ion, expected: F64, carbon_13: Text }

fn Row.has_carbon_13(self) -> Bool { @carbon_13 == "yes" or @carbon_13 == "M+1" }

fn PeakFile.peak_text(self, at: Int) -> Text { "{at + 1} {@positions[at]} {at}" }

fn Row.text(self, file: PeakFile) -> Text {
  "{file.peak_text(@at)} {@compound.name} {@ion.label} {@ion.atoms.hill_formula()} {@expected} "
    + "{file.error(@at, @expected)} {@carbon_13}"
}

// Returns the rows of one peak.
fn Shell.explain(self, file: PeakFile, at: Int) -> List<Row> {
  if @floor.ignores(at) { return [] }

  var rows = List<Row>()
  for compound in Compound.all {
    for ion in model.ions(compound.atoms, @charge, @is_positive) {
      hits = file.rows_near(ion.mz, @ppm, @floor)
      if hits.has(at) {
        rows.push(Row {
          at,
          compound,
          ion,
          expected: ion.mz,
          carbon_13: carbon_13(ion, file, at, @ppm, @floor),
        })
      }

      heavier = ion.m_plus_one() else continue
      if file.error(at, heavier).abs() <= @ppm and hits.any(other => other != at) {
        rows.push(Row { at, compound, ion, expected: heavier, carbon_13: "M+1" })
      }
    }
  }

  // So large a compound has every ion.
  labels = model.ions(Atoms { counts: [9.0; 7] }, @charge, @is_positive).map(ion => ion.label)
  rows.sorted_by(row => {
    (
      not row.has_carbon_13(),
      (row.ion.molecules, row.ion.charges, row.ion.has_loss),
      (file.error(at, row.expected).abs() * 100).round(),
      (
        labels.find(row.ion.label) else panic("it should be listed"),
        Int(row.compound),
        row.carbon_13 == "M+1",
      ),
    )
  })
}

fn Shell.print_annotation(edit self, file: PeakFile) {
  by_peak = file.rows().map(at => @explain(file, at)).filter(rows => rows.size > 0)
  if by_peak.size > 0 {
    @printed.push("line observed intensity compound ion formula expected ppm 13C")
  }

  for row in by_peak.flat_map(rows => rows) { @printed.push(row.text(file)) }
  counted = file.rows().count(at => not @floor.ignores(at))
  @printed.push(
    "{by_peak.size} of {counted.with_noun("peak", "peaks")} explained within {@ppm} ppm in {file.name}, "
      + "{by_peak.count(rows => rows.any(row => row.has_carbon_13()))} with 13C"
      + @ignoring(file)
  )
}

fn Shell.save(edit self, file: PeakFile) {
  saved = file.rows().flat_map(at => {
    rows = @explain(file, at).map(row => row.text(file))
    if rows.is_empty() { [file.peak_text(at)] } else { rows }
  })

  @printed.push("Saved {saved.size.with_noun("row", "rows")} to saved.")
  @saved = saved
}

pub fn Shell.run(edit self, step: Step) {
  match step {
    :pick(compound) => {
      @offered = []
      @picked = compound
      @print_tables(true, true)
    }
    :search(part) => {
      @offered = copy part.matches
      for at, compound in part.matches {
        @printed.push("{at + 1} {compound.name} {compound.formula}")
      }

      if @offered.is_empty() { @refusals += 1 } else { @printed.push("Type a number to pick one.") }
    }
    :choose(number) => if @offered.get(number - 1) is some(compound) {
      @picked = compound
      @print_tables(true, true)
    } else {
      @refusals += 1
    }
    :load(file) => {
      @loaded = file
      @is_last_load_refused = false
      @printed.push("Loaded {file.positions.size} peaks from {file.name}.")
      @print_tables(false, true)
    }
    :load_badly(_) => {
      @is_last_load_refused = true
      @refusals += 1
    }
    :unload => if @loaded.take() is some(file) {
      @printed.push("Unloaded {file.name}.")
    } else {
      @refusals += 1
    }
    :ppm(tolerance) => {
      @ppm = tolerance.ppm
      @printed.push("The tolerance is {@ppm} ppm.")
      if @loaded is not none { @print_tables(false, true) }
    }
    :floor(floor) => {
      @floor = floor
      @printed.push("The floor is {floor.typed}.")
      if @loaded is not none { @print_tables(false, true) }
    }
    :charge(charge) => {
      @charge = charge
      @printed.push("The highest charge is {charge}.")
      @print_tables(true, true)
    }
    :mode(is_positive) => {
      @is_positive = is_positive
      @printed.push("The mode is {mode_name(is_positive)}.")
      @print_tables(true, true)
    }
    :ions => if @picked is none { @refusals += 1 } else { @print_tables(true, false) }
    :hits => if @picked is none or @loaded is none {
      @refusals += 1
    } else {
      @print_tables(false, true)
    }
    :annotate => if @loaded is some(file) { @print_annotation(file) } else { @refusals += 1 }
    :save => if @saved is none and not @is_last_load_refused and @loaded is some(file) {
      @save(file)
    } else {
      @refusals += 1
    }
  }
}

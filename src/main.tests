// These tests run the real main on a simulated machine.
import csv
import extra/tui
import server/scenarios { CommandResult, HostProcess, becomes_true, run_command, start_command }
import ./shell_model { PeakFile, Shell, Step }

// A file's name and its contents. One that several tests use is a constant, named after the file.
pub type File = (Str, [u8])

// Runs the scene on a machine that has just these files.
pub fn with_files(files: [File], scene: fn()) {
  scenarios.run(main, autostart: false, files: files, scene)
}

pub const caffeine_csv: File = ("caffeine.csv", "name,formula\nCaffeine,C8H10N4O2\n")
pub const gases_csv: File = ("gases.csv", "name,formula\nDinitrogen,N2\nArgon,Ar\n")

pub const small_csv: File =
  ("small.csv", "name,formula\nArgon,Ar\nTwin,H2\nTwin,He\nTwins,Ne\n\"Odd\u{1b}[2J\",Xe\n")

pub fn output(arguments: Str, input: Str) -> Text {
  finished = run_command(arguments, input: input)
  expect finished.exit_code == 0 and finished.stderr == ""
  finished.stdout
}

pub fn refusal(input: Str) -> Text {
  finished = run_command("", input: input)
  expect finished.exit_code == 1
  finished.stderr
}

// Returns a session for a test that needs no machine.
pub fn shell_with(catalog_text: Str) -> Session {
  Session(catalog.parse(catalog_text), Settings {
    max_charge: 1,
    polarity: :positive,
    tolerance: 5,
    floor: :off,
  })
}

pub fn reply_to(edit shell: Session, line: Str) -> Text {
  answer(edit shell, line, may_save: true) else panic("it shouldn't quit")
}

pub fn tab_offers(shell: Session, typed: Str) -> List<Text> { complete(shell, typed).candidates }

test "a refused line is reported, and the next is still read" with scenarios {
  with_files([], () => {
    expect refusal("zzz\n:ions\n:frob\n:help me\n") == """
      adducts: no compound matches "zzz"
      adducts: pick a compound first, by typing part of its name
      adducts: there's no command :frob, and :help lists the ones there are
      adducts: usage: :help, to show this help

      """
  })
}

test "blank lines are skipped, and nothing is read after :quit" with scenarios {
  with_files([], () => { expect output("", "\n  \n:quit\nzzz\n") == "" })
}

const xanthine_csv: File = ("xanthine.csv", "name,formula\n\"1,3,7-Trimethylxanthine\",C8H10N4O2\n")
const xanthine_txt: File = ("xanthine.txt", "195.0877 15000\n196.0910 1300\n100.5000 80\n")

const xanthine_options = "--catalog xanthine.csv --peaks xanthine.txt"
const xanthine_loaded = "Loaded 3 peaks from xanthine.txt.\n"

fn disk_files() -> Map<Text, List<u8>> { scenarios.main_host().edit_disk(disk => disk.files) }

test "a saved file has every peak, for the settings as they are now" with scenarios {
  with_files([xanthine_csv, xanthine_txt], () => {
    input = ":save out.csv\n:load xanthine.txt\n:save out.csv\n:charge 1\n:save my run.csv\n"
    expect run_command("--catalog xanthine.csv", input: input) == CommandResult {
      exit_code: 1,
      stdout: xanthine_loaded
        + "Saved 4 rows to out.csv.\nThe highest charge is 1.\nSaved 3 rows to my run.csv.\n",
      stderr: "adducts: no peak list is loaded\n",
    }

    saved = """
      line,observed,intensity,compound,ion,formula,expected,ppm,13C
      3,100.50000,80,,,,,,
      1,195.08770,15000,"1,3,7-Trimethylxanthine",[M+H]+,C8H11N4O2,195.08765,+0.25,yes
      1,195.08770,15000,"1,3,7-Trimethylxanthine",[2M+2H]2+,C16H22N8O4,195.08765,+0.25,no
      2,196.09100,1300,"1,3,7-Trimethylxanthine",[M+H]+,C8H11N4O2,196.09101,-0.03,M+1

      """
    expect scenarios.read_file("out.csv") == saved
    expect scenarios.read_file("my run.csv")?.lines().map(line => Text(line))
      == saved.lines().filter(line => not line.contains("[2M")).map(line => Text(line))
  })
}

test "one row and no rows can be saved" with scenarios {
  (peak_text, count, rows) = each(("7", "1 row", "1,7.00000,,,,,,,\n"), ("", "0 rows", ""))
  with_files([("short.txt", peak_text)], () => {
    expect output("--peaks short.txt", ":save out.csv\n").ends_with("\nSaved {count} to out.csv.\n")
    expect scenarios.read_file("out.csv")
      == "line,observed,intensity,compound,ion,formula,expected,ppm,13C\n{rows}"
  })
}

test "a saved name reads back whole" {
  name = each("a,b", "5\" b", "\"a\", \"b\"", "(-)-Menthol", "-a", "=a", "a\tb", "Σ;'", "007")
  var shell = shell_with("name,formula\n\"{name.replace("\"", "\"\"")}\",Ar\n")
  _ = shell.load("run", peak_file.parse("40.9697"))
  expect csv.rows(shell.annotation_csv().text, ',').map(row => row[3]) == ["compound", name]
}

test "saving never changes a file that exists" with scenarios {
  with_files([xanthine_csv, xanthine_txt], () => {
    _ = output(xanthine_options, ":save out.csv\n")
    before = disk_files()
    input = ":save out.csv\n:save xanthine.txt\n:save xanthine.csv\n:load xanthine.txt\n:annotate\n"
    finished = run_command(xanthine_options, input: input)
    expect finished.exit_code == 1 and disk_files() == before
    expect finished.stderr.lines().map(line => Text(line))
      == ["out.csv", "xanthine.txt", "xanthine.csv"].map(
        name => "adducts: {name}: it already exists"
      )
    expect finished.stdout == xanthine_loaded + xanthine_loaded + """
      line   observed  intensity  compound                 ion        formula      expected    ppm  13C
         1  195.08770      15000  1,3,7-Trimethylxanthine  [M+H]+     C8H11N4O2   195.08765  +0.25  yes
         1  195.08770      15000  1,3,7-Trimethylxanthine  [2M+2H]2+  C16H22N8O4  195.08765  +0.25  no
         2  196.09100       1300  1,3,7-Trimethylxanthine  [M+H]+     C8H11N4O2   196.09101  -0.03  M+1
      2 of 3 peaks explained within 5 ppm in xanthine.txt, 2 with 13C

      """
  })
}

test "a save that fails is refused, leaves no file, and the shell goes on" with scenarios {
  with_files([xanthine_csv, xanthine_txt], () => {
    (name, free_bytes) = each(("out.csv", 0), ("out.csv", 100), ("none/out.csv", 1_000_000))
    scenarios.main_host().edit_disk(disk => { disk.free_bytes = free_bytes })
    before = disk_files()
    finished = run_command(xanthine_options, input: ":save {name}\n:unload\n")
    expect finished.exit_code == 1 and finished.stderr.starts_with("adducts: {name}: ")
    expect finished.stdout == xanthine_loaded + "Unloaded xanthine.txt.\n"
      and disk_files() == before
  })
}

test "a file that exists is called so, even on a full disk" with scenarios {
  with_files([xanthine_csv, xanthine_txt], () => {
    scenarios.main_host().edit_disk(disk => { disk.free_bytes = 0 })
    expect run_command(xanthine_options, input: ":save xanthine.csv\n").stderr.contains("exists")
  })
}

test "whichever step of a save fails, no partial file is left" with scenarios {
  with_files([xanthine_csv, xanthine_txt], () => {
    _ = output(xanthine_options, ":save whole.csv\n")
    before = disk_files()
    var after = copy before
    after["out.csv"] = before["whole.csv"]

    step = each(0..8)
    scenarios.main_host().edit_disk(disk => { disk.failing_changes = [step] })
    finished = run_command(xanthine_options, input: ":save out.csv\n")

    // The last step syncs the folder, when the whole file already has its name.
    last_step = 4
    expect finished.exit_code == if step <= last_step { 1 } else { 0 }
    expect disk_files() == if step < last_step { before } else { after }
  })
}

test "a kill or a power loss leaves the whole file or none" with scenarios {
  with_files([xanthine_csv, xanthine_txt], () => {
    scenarios.check_all_or_nothing(xanthine_options, input: ":save out.csv\n")
  })
}

test "of two shells that save to one name, the later is refused" with scenarios {
  with_files([xanthine_csv, xanthine_txt], () => {
    scenarios.check_concurrent(
      xanthine_options,
      "{xanthine_options} --charge 1",
      first_input: ":save out.csv\n",
      second_input: ":save out.csv\n",
    )
  })
}

const earlier_txt: File = ("earlier.txt", "195.0877 15000\n")
const broken_txt: File = ("broken.txt", "217.0700 900\nabc 4\n")
const mended_txt: File = ("mended.txt", "217.0700 900\n300.5000 4\n")

const save_refused = "adducts: nothing is saved, since the last :load was refused\n"

test "a script doesn't save earlier peaks in place of a list that was refused" with scenarios {
  with_files([caffeine_csv, earlier_txt, broken_txt, mended_txt], () => {
    finished = run_command(
      "--catalog caffeine.csv --charge 1",
      input: ":load earlier.txt\n:save a.csv\n:load broken.txt\n:save b.csv\n:annotate\n"
        + ":save again.csv\n:load mended.txt\n:save m.csv\n",
    )
    expect scenarios.read_file(each("b.csv", "again.csv")) is none
    expect finished.exit_code == 1
    expect finished.stderr
      == "adducts: broken.txt: line 2: \"abc\" isn't an m/z\n" + save_refused.repeat(2)
    expect finished.stdout == """
      Loaded 1 peak from earlier.txt.
      Saved 1 row to a.csv.
      line   observed  intensity  compound  ion     formula     expected    ppm  13C
         1  195.08770      15000  Caffeine  [M+H]+  C8H11N4O2  195.08765  +0.25  no
      1 of 1 peak explained within 5 ppm in earlier.txt, 0 with 13C
      Loaded 2 peaks from mended.txt.
      Saved 2 rows to m.csv.

      """
  })
}

test "a :load with a missing file or no name stops a save, and other refusals don't"
    with scenarios {
  with_files([caffeine_csv, earlier_txt, mended_txt], () => {
    finished = run_command(
      "--catalog caffeine.csv --charge 1 --peaks mended.txt",
      input: ":ppm wide\n:save b.csv\n:load missing.txt\n:save x.csv\n:load earlier.txt\n:load\n"
        + ":save y.csv\n:load earlier.txt\n:save again.csv\n",
    )
    expect scenarios.read_file(each("x.csv", "y.csv")) is none
    expect finished.exit_code == 1 and finished.stderr.count(save_refused) == 2
    expect finished.stdout == """
      Loaded 2 peaks from mended.txt.
      Saved 2 rows to b.csv.
      Loaded 1 peak from earlier.txt.
      Loaded 1 peak from earlier.txt.
      Saved 1 row to again.csv.

      """
  })
}

const coffee_csv: File = ("coffee.csv", "name,formula\nCaffeine,C8H10N4O2\nGlucose,C6H12O6\n")

const noisy_txt: File =
  ("noisy.txt", "195.0877 15000\n196.0910 1300\n217.0700 900\n300.5000 4000\n203.0526 80\n")

test "a peak under the floor has no row, and is counted apart" with scenarios {
  with_files([coffee_csv, noisy_txt], () => {
    options = "--catalog coffee.csv --charge 1 --peaks noisy.txt --floor 1000"
    expect output(options, ":annotate\n") == """
      Loaded 5 peaks from noisy.txt.
      line   observed  intensity  compound  ion     formula     expected    ppm  13C
         1  195.08770      15000  Caffeine  [M+H]+  C8H11N4O2  195.08765  +0.25  yes
         2  196.09100       1300  Caffeine  [M+H]+  C8H11N4O2  196.09101  -0.03  M+1
      2 of 3 peaks explained within 5 ppm in noisy.txt, 2 with 13C, ignoring 2 peaks under 1000

      """
    expect output(options, "glucose\n")
      .ends_with("\n\n0 hits within 5 ppm in noisy.txt, ignoring 2 peaks under 1000\n")
  })
}

test "a peak under the floor is no evidence, and the floor outlasts a list" with scenarios {
  files: List<File> = [
    coffee_csv,
    ("weak_ion.txt", "195.0877 400\n196.0910 9000\n"),
    ("weak_13c.txt", "195.0877 9000\n196.0910 400\n"),
    ("two_ions.txt", "195.0877 400\n195.0878 9000\n196.0910 700\n"),
  ]
  with_files(files, () => {
    expect output(
      "--catalog coffee.csv --charge 1 --floor 500",
      ":load weak_ion.txt\n:annotate\n:load weak_13c.txt\n:annotate\n:unload\n"
        + ":load two_ions.txt\n:annotate\n",
    ) == """
      Loaded 2 peaks from weak_ion.txt.
      0 of 1 peak explained within 5 ppm in weak_ion.txt, 0 with 13C, ignoring 1 peak under 500
      Loaded 2 peaks from weak_13c.txt.
      line   observed  intensity  compound  ion     formula     expected    ppm  13C
         1  195.08770       9000  Caffeine  [M+H]+  C8H11N4O2  195.08765  +0.25  no
      1 of 1 peak explained within 5 ppm in weak_13c.txt, 0 with 13C, ignoring 1 peak under 500
      Unloaded weak_13c.txt.
      Loaded 3 peaks from two_ions.txt.
      line   observed  intensity  compound  ion     formula     expected    ppm  13C
         2  195.08780       9000  Caffeine  [M+H]+  C8H11N4O2  195.08765  +0.76  yes
         3  196.09100        700  Caffeine  [M+H]+  C8H11N4O2  196.09101  -0.03  M+1
      2 of 2 peaks explained within 5 ppm in two_ions.txt, 2 with 13C, ignoring 1 peak under 500

      """
  })
}

test "a saved file keeps the peaks under the floor, unexplained" with scenarios {
  with_files([coffee_csv, noisy_txt], () => {
    expect output(
      "--catalog coffee.csv --charge 1 --peaks noisy.txt --floor 2000",
      ":save out.csv\n",
    ) == "Loaded 5 peaks from noisy.txt.\nSaved 5 rows to out.csv.\n"
    expect scenarios.read_file("out.csv") == """
      line,observed,intensity,compound,ion,formula,expected,ppm,13C
      1,195.08770,15000,Caffeine,[M+H]+,C8H11N4O2,195.08765,+0.25,no
      2,196.09100,1300,,,,,,
      5,203.05260,80,,,,,,
      3,217.07000,900,,,,,,
      4,300.50000,4000,,,,,,

      """
  })
}

test "a new floor shows the hits again, and a lower one brings peaks back" with scenarios {
  with_files([coffee_csv, noisy_txt], () => {
    options = "--catalog coffee.csv --charge 1 --peaks noisy.txt"
    heading = "Caffeine: C8H10N4O2, 194.08038 Da\n45 ions in positive mode, with charges up to 1"
    expect output(options, "caffeine\n:floor 1000\n:floor 2E+03\n:floor 900\n:floor off\n")
      == output(options, "caffeine\n") + """
        The floor is 1000.
        {heading}
        1 hit within 5 ppm in noisy.txt, ignoring 2 peaks under 1000
        ion     formula          m/z   observed    ppm  intensity  13C
        [M+H]+  C8H11N4O2  195.08765  195.08770  +0.25      15000  yes
        The floor is 2E+03.
        {heading}
        1 hit within 5 ppm in noisy.txt, ignoring 3 peaks under 2E+03
        ion     formula          m/z   observed    ppm  intensity  13C
        [M+H]+  C8H11N4O2  195.08765  195.08770  +0.25      15000  no
        The floor is 900.
        {heading}
        2 hits within 5 ppm in noisy.txt, ignoring 1 peak under 900
        ion      formula            m/z   observed    ppm  intensity  13C
        [M+H]+   C8H11N4O2    195.08765  195.08770  +0.25      15000  yes
        [M+Na]+  C8H10N4NaO2  217.06960  217.07000  +1.86        900  no
        The floor is off.
        {heading}
        2 hits within 5 ppm in noisy.txt
        ion      formula            m/z   observed    ppm  intensity  13C
        [M+H]+   C8H11N4O2    195.08765  195.08770  +0.25      15000  yes
        [M+Na]+  C8H10N4NaO2  217.06960  217.07000  +1.86        900  no

        """
  })
}

test "a peak at the floor is kept, and so is one with no intensity" with scenarios {
  edges = "mz,intensity\n# QC 1\n195.0877,1e3\n196.0910,\n217.0700,999.9\n203.0526,1000.0\n"
    + "181.0707,-4\n219.0265,0\n"
  with_files([coffee_csv, ("edges.csv", edges)], () => {
    expect output(
      "--catalog coffee.csv --charge 1 --peaks edges.csv",
      ":floor 1000\n:annotate\n:floor 0\n:annotate\n",
    ) == """
      Loaded 6 peaks from edges.csv.
      The floor is 1000.
      line   observed  intensity  compound  ion      formula     expected    ppm  13C
         3  195.08770        1e3  Caffeine  [M+H]+   C8H11N4O2  195.08765  +0.25  yes
         4  196.09100             Caffeine  [M+H]+   C8H11N4O2  196.09101  -0.03  M+1
         6  203.05260     1000.0  Glucose   [M+Na]+  C6H12NaO6  203.05261  -0.04  no
      3 of 3 peaks explained within 5 ppm in edges.csv, 2 with 13C, ignoring 3 peaks under 1000
      The floor is 0.
      line   observed  intensity  compound  ion      formula       expected    ppm  13C
         3  195.08770        1e3  Caffeine  [M+H]+   C8H11N4O2    195.08765  +0.25  yes
         4  196.09100             Caffeine  [M+H]+   C8H11N4O2    196.09101  -0.03  M+1
         6  203.05260     1000.0  Glucose   [M+Na]+  C6H12NaO6    203.05261  -0.04  no
         5  217.07000      999.9  Caffeine  [M+Na]+  C8H10N4NaO2  217.06960  +1.86  no
         8  219.02650          0  Glucose   [M+K]+   C6H12KO6     219.02655  -0.21  no
      5 of 5 peaks explained within 5 ppm in edges.csv, 2 with 13C, ignoring 1 peak under 0

      """
  })
}

test "a floor may ignore every peak, or none" with scenarios {
  with_files([coffee_csv, noisy_txt, ("bare.txt", "195.0877\n196.0910\n")], () => {
    input = ":floor 1e6\n:load noisy.txt\n:annotate\n:load bare.txt\n:annotate\n"
    expect output("--catalog coffee.csv --charge 1", input) == """
      The floor is 1e6.
      Loaded 5 peaks from noisy.txt.
      0 of 0 peaks explained within 5 ppm in noisy.txt, 0 with 13C, ignoring 5 peaks under 1e6
      Loaded 2 peaks from bare.txt.
      line   observed  intensity  compound  ion     formula     expected    ppm  13C
         1  195.08770             Caffeine  [M+H]+  C8H11N4O2  195.08765  +0.25  yes
         2  196.09100             Caffeine  [M+H]+  C8H11N4O2  196.09101  -0.03  M+1
      2 of 2 peaks explained within 5 ppm in bare.txt, 2 with 13C, ignoring 0 peaks under 1e6

      """
  })
}

test "a bad floor is refused, and the earlier one stays" with scenarios {
  with_files([coffee_csv, ("faint.txt", "195.0877 100\n217.0700 0.25\n")], () => {
    finished = run_command(
      "--catalog coffee.csv --charge 1 --peaks faint.txt --floor off",
      input: ":annotate\n:floor 0.50\n:floor -1\n:floor\n:floor high\n:floor nan\n:floor 1,000\n"
        + ":annotate\n",
    )
    usage = "adducts: usage: :floor X|off, to ignore peaks under an intensity of 0 or more\n"
    expect finished.exit_code == 1 and finished.stderr == usage.repeat(5)
    expect finished.stdout == """
      Loaded 2 peaks from faint.txt.
      line   observed  intensity  compound  ion      formula       expected    ppm  13C
         1  195.08770        100  Caffeine  [M+H]+   C8H11N4O2    195.08765  +0.25  no
         2  217.07000       0.25  Caffeine  [M+Na]+  C8H10N4NaO2  217.06960  +1.86  no
      2 of 2 peaks explained within 5 ppm in faint.txt, 0 with 13C
      The floor is 0.50.
      line   observed  intensity  compound  ion     formula     expected    ppm  13C
         1  195.08770        100  Caffeine  [M+H]+  C8H11N4O2  195.08765  +0.25  no
      1 of 1 peak explained within 5 ppm in faint.txt, 0 with 13C, ignoring 1 peak under 0.50

      """
  })
}

test "a bad floor stops the shell from starting" with scenarios {
  with_files([coffee_csv], () => {
    finished = run_command(
      "--catalog coffee.csv --charge 1 --floor {each("lots", "-1", "''")}",
      input: ":floor 5\n",
    )
    expect finished.exit_code == 2 and finished.stdout == ""
    expect finished.stderr.contains("--floor must be off, or a number that isn't negative")
  })
}

// True if the words are the same, or `shown` is `exact` rounded to two or five places. The extra
// hundredth of a place allows for the program's masses, which are rounded to nine.
fn is_shown_as(exact: Str, shown: Str) -> Bool {
  if shown == exact { return true }
  places = (shown.cut('.').1 else "").size
  (some(wanted), some(number)) = (exact.to_float(), shown.to_float()) else return false
  places is 2 | 5 and (number - wanted).abs() * F64(10.pow(places)) <= 0.51
}

fn is_same_line(modeled: Str, printed: Str) -> Bool {
  (exact, shown) = (modeled.words().list(), printed.words().list())
  exact.size == shown.size and every at, word in exact { is_shown_as(word, shown[at]) }
}

fn check_against_model(steps: [Step]) {
  var modeled = Shell {}
  for step in steps { modeled.run(step) }

  scenarios.run(main, autostart: false, () => {
    for (name, contents) in shell_model.files() { scenarios.write_file("./{name}", contents) }
    finished =
      run_command("--catalog catalog", input: steps.map(step => "{step.line()}\n").join(""))
    printed = finished.stdout.lines()
    for at, line in modeled.printed {
      // Comparing the texts makes a failure show both.
      shown = printed.get(at) else "(nothing)"
      if not is_same_line(line, shown) { expect shown == line }
    }

    expect printed.size == modeled.printed.size
    expect finished.stderr.lines().size == modeled.refusals
    expect finished.exit_code == if modeled.refusals > 0 { 1 } else { 0 }

    saved = scenarios.read_file("saved")
    expect (saved is none) == (modeled.saved is none)
    if saved is some(text) and modeled.saved is some(rows) {
      written = csv.rows(text, ',')
      expect written.size == 1 + rows.size and written.all(cells => cells.size == 9)
      for at, row in rows { expect is_same_line(row, written[1 + at].join(" ")) }
    }
  })
}

type Steps = List<Step> where it.size <= 12

test "any commands print what the model does" (steps: Steps) with scenarios {
  check_against_model(steps)
}

test "any commands print what the model does, once there are hits" (steps: Steps) with scenarios {
  check_against_model(
    [Step.pick(:glycine), :load(each(PeakFile.narrow, :isotopic))] + steps + [Step.hits]
  )
}

test "a script saves as the model does, whatever follows a refused :load" (
  way: shell_model.BadLoad,
  steps: Steps,
) with scenarios {
  check_against_model([Step.load(:narrow), :load_badly(way)] + steps + [Step.save])
}

test "any list is annotated and saved as the model does, at any settings" with scenarios {
  check_against_model([
    Step.load(each(PeakFile.all)),
    :ppm(each(shell_model.Tolerance.all)),
    :mode(each(true, false)),
    :charge(each(1, 3)),
    :annotate,
    :save,
  ])
}

test "any floor gives the model's answers, even after a higher one" with scenarios {
  check_against_model([
    Step.floor(:above_all),
    :load(each(PeakFile.all)),
    :ppm(each(shell_model.Tolerance.usual, :wider_than_spacing)),
    :pick(:glycine),
    :floor(each(shell_model.Floor.all)),
    :annotate,
    :save,
  ])
}

test "--help lists the options" with scenarios {
  with_files([], () => {
    expect output(each("--help", "-h", "--ppm 3 --help"), "caffeine\n") == """
      usage: adducts [options]
      Lists the m/z values that a compound could explain. Type :help at the prompt for the commands.
        --catalog FILE  a CSV or TSV file with the columns name and formula
        --peaks FILE    a peak list to load
        --ppm X         the tolerance (5.00 by default)
        --floor X       ignore peaks under this intensity (off by default)
        --charge N      the highest charge (2 by default)
        --mode NAME     the polarity (one of positive, negative) (positive by default)
        -h, --help

      """
  })
}

test ":help lists every command" with scenarios {
  with_files([], () => {
    expect output("", ":help\n").lines().map(line => line.cut(' ').0) == [
      "NAME", "NUMBER", ":load", ":unload", ":ppm", ":floor", ":charge", ":mode", ":ions", ":hits",
      ":annotate", ":save", ":help", ":quit",
    ]
  })
}

fn screen(shell: HostProcess) -> Text {
  var pane = tui.Pane.new(80, 24, 0)
  _ = pane.push(shell.terminal_output().bytes)
  pane.frame(0).text()
}

// Types the keys, and waits for the screen to show the text.
fn press(shell: HostProcess, keys: Str, expected: Str) {
  shell.type_text(keys)
  expect becomes_true(1s, () => screen(shell).contains(expected))
}

fn with_editor(scene: fn(HostProcess)) {
  with_files([], () => {
    shell = start_command("", has_terminal: true)
    press(shell, "", "adducts>")
    scene(shell)
  })
}

test "Tab completes names and commands" with scenarios {
  with_editor(shell => {
    press(shell, "trptphn\t", "adducts> Tryptophan")
    press(shell, "\r", "[3M+2NH4]2+")
    press(shell, ":unl\t", "adducts> :unload")
    press(shell, "\u{3}:an\t", "adducts> :annotate")
    press(shell, "\u{3}:s\t", "adducts> :save")
    press(shell, "\u{3}:f\t", "adducts> :floor")
  })
}

test "Up recalls a line, Ctrl-C drops one, and Ctrl-D leaves" with scenarios {
  with_editor(shell => {
    press(shell, ":ppm 3\r", "The tolerance is 3 ppm.")
    press(shell, "\u{1b}[A0\r", "The tolerance is 30 ppm.")
    press(shell, "zzz\u{3}", "zzz")
    press(shell, ":ppm 4\r", "The tolerance is 4 ppm.")
    shell.type_text("\u{4}")
    expect shell.wait_for_exit(1s) == 0
  })
}

test ":quit leaves the editor" with scenarios {
  with_editor(shell => {
    shell.type_text(":quit\r")
    expect shell.wait_for_exit(1s) == 0
  })
}

test "each line of a paste is a command" with scenarios {
  with_editor(shell => {
    press(shell, "\u{1b}[200~:ppm 3\n:charge 4\u{1b}[201~\r", "The highest charge is 4.")
    expect screen(shell).contains("The tolerance is 3 ppm.")
  })
}

test "a terminal with no cursor control reads plain lines" with scenarios {
  with_files([], () => {
    shell = start_command("TERM=dumb", has_terminal: true)
    press(shell, ":ppm 3\r", "The tolerance is 3 ppm.")
  })
}

test "at any terminal, the earlier peaks can be saved after a refused :load" with scenarios {
  with_files([caffeine_csv, earlier_txt, broken_txt], () => {
    (setting, greeting) = each(("", "adducts>"), ("TERM=dumb", "or :help."))
    shell = start_command(
      "{setting} --catalog caffeine.csv --charge 1 --peaks earlier.txt",
      has_terminal: true,
    )
    press(shell, "", greeting)
    press(shell, ":load broken.txt\r", "isn't an m/z")
    press(shell, ":save a.csv\r", "Saved 1 row to a.csv.")
  })
}

test "a reader that goes away ends the shell quietly" with scenarios {
  with_files([], () => {
    shell = start_command("")
    shell.close_output()
    shell.type_text("caffeine\n")
    expect shell.wait_for_exit(1m) == 141 and shell.stderr() == ""
  })
}

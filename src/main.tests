// These tests run the real main on a simulated machine.
import csv
import extra/tui
import server/scenarios { CommandResult, HostProcess, becomes_true, run_command, start_command }
import ./shell_model { PeakFile, Shell, Step }

// A file's name and its contents. One that several tests use is a constant, named after the file.
pub type File = (Str, [u8])

// Runs the scene on a machine that has just these files.
pub fn with_files(files: [File], scene: fn()) {
  scenarios.run(main, autostart: false, files: files, scene)
}

pub const caffeine_csv: File = ("caffeine.csv", "name,formula\nCaffeine,C8H10N4O2\n")
pub const gases_csv: File = ("gases.csv", "name,formula\nDinitrogen,N2\nArgon,Ar\n")

pub const small_csv: File =
  ("small.csv", "name,formula\nArgon,Ar\nTwin,H2\nTwin,He\nTwins,Ne\n\"Odd\u{1b}[2J\",Xe\n")

pub const earlier_txt: File = ("earlier.txt", "195.0877 15000\n")

pub const broken_txt: File = ("broken.txt", "217.0700 900\nabc 4\n")

pub fn output(arguments: Str, input: Str) -> Text {
  finished = run_command(arguments, input: input)
  expect finished.exit_code == 0 and finished.stderr == ""
  finished.stdout
}

pub fn refusal(input: Str) -> Text {
  finished = run_command("", input: input)
  expect finished.exit_code == 1
  finished.stderr
}

// Returns a session for a test that needs no machine.
pub fn shell_with(catalog_text: Str) -> Session {
  Session(catalog.parse(catalog_text), Settings {
    max_charge: 1,
    polarity: :positive,
    tolerance: 5,
    floor: :off,
  })
}

pub fn reply_to(edit shell: Session, line: Str) -> Text {
  answer(edit shell, line, may_save: true) else panic("it shouldn't quit")
}

pub fn tab_offers(shell: Session, typed: Str) -> List<Text> { complete(shell, typed).candidates }

test "a refused line is reported, and the next is still read" with scenarios {
  with_files([], () => {
    expect refusal("zzz\n:ions\n:frob\n:help me\n") == """
      adducts: no compound matches "zzz"
      adducts: pick a compound first, by typing part of its name
      adducts: there's no command :frob, and :help lists the ones there are
      adducts: usage: :help, to show this help

      """
  })
}

test "blank lines are skipped, and nothing is read after :quit" with scenarios {
  with_files([], () => { expect output("", "\n  \n:quit\nzzz\n") == "" })
}

// True if the words are the same, or `shown` is `exact` rounded to two or five places. The extra
// hundredth of a place allows for the program's masses, which are rounded to nine.
fn is_shown_as(exact: Str, shown: Str) -> Bool {
  if shown == exact { return true }
  places = (shown.cut('.').1 else "").size
  (some(wanted), some(number)) = (exact.to_float(), shown.to_float()) else return false
  places is 2 | 5 and (number - wanted).abs() * F64(10.pow(places)) <= 0.51
}

fn is_same_line(modeled: Str, printed: Str) -> Bool {
  (exact, shown) = (modeled.words().list(), printed.words().list())
  exact.size == shown.size and every at, word in exact { is_shown_as(word, shown[at]) }
}

fn check_against_model(steps: [Step]) {
  var modeled = Shell {}
  for step in steps { modeled.run(step) }

  scenarios.run(main, autostart: false, () => {
    for (name, contents) in shell_model.files() { scenarios.write_file("./{name}", contents) }
    finished =
      run_command("--catalog catalog", input: steps.map(step => "{step.line()}\n").join(""))
    printed = finished.stdout.lines()
    for at, line in modeled.printed {
      // Comparing the texts makes a failure show both.
      shown = printed.get(at) else "(nothing)"
      if not is_same_line(line, shown) { expect shown == line }
    }

    expect printed.size == modeled.printed.size
    expect finished.stderr.lines().size == modeled.refusals
    expect finished.exit_code == if modeled.refusals > 0 { 1 } else { 0 }

    saved = scenarios.read_file("saved")
    expect (saved is none) == (modeled.saved is none)
    if saved is some(text) and modeled.saved is some(rows) {
      written = csv.rows(text, ',')
      expect written.size == 1 + rows.size and written.all(cells => cells.size == 9)
      for at, row in rows { expect is_same_line(row, written[1 + at].join(" ")) }
    }
  })
}

type Steps = List<Step> where it.size <= 12

test "any commands print what the model does" (steps: Steps) with scenarios {
  check_against_model(steps)
}

test "any commands print what the model does, once there are hits" (steps: Steps) with scenarios {
  check_against_model(
    [Step.pick(:glycine), :load(each(PeakFile.narrow, :isotopic))] + steps + [Step.hits]
  )
}

test "a script saves as the model does, whatever follows a refused :load" (
  way: shell_model.BadLoad,
  steps: Steps,
) with scenarios {
  check_against_model([Step.load(:narrow), :load_badly(way)] + steps + [Step.save])
}

test "any list is annotated and saved as the model does, at any settings" with scenarios {
  check_against_model([
    Step.load(each(PeakFile.all)),
    :ppm(each(shell_model.Tolerance.all)),
    :mode(each(true, false)),
    :charge(each(1, 3)),
    :annotate,
    :save,
  ])
}

test "any floor gives the model's answers, even after a higher one" with scenarios {
  check_against_model([
    Step.floor(:above_all),
    :load(each(PeakFile.all)),
    :ppm(each(shell_model.Tolerance.usual, :wider_than_spacing)),
    :pick(:glycine),
    :floor(each(shell_model.Floor.all)),
    :annotate,
    :save,
  ])
}

test "--help lists the options" with scenarios {
  with_files([], () => {
    expect output(each("--help", "-h", "--ppm 3 --help"), "caffeine\n") == """
      usage: adducts [options]
      Lists the m/z values that a compound could explain. Type :help at the prompt for the commands.
        --catalog FILE  a CSV or TSV file with the columns name and formula
        --peaks FILE    a peak list to load
        --ppm X         the tolerance (5.00 by default)
        --floor X       ignore peaks under this intensity (off by default)
        --charge N      the highest charge (2 by default)
        --mode NAME     the polarity (one of positive, negative) (positive by default)
        -h, --help

      """
  })
}

test ":help lists every command" with scenarios {
  with_files([], () => {
    expect output("", ":help\n").lines().map(line => line.cut(' ').0) == [
      "NAME", "NUMBER", ":load", ":unload", ":ppm", ":floor", ":charge", ":mode", ":ions", ":hits",
      ":annotate", ":save", ":help", ":quit",
    ]
  })
}

fn screen(shell: HostProcess) -> Text {
  var pane = tui.Pane.new(80, 24, 0)
  _ = pane.push(shell.terminal_output().bytes)
  pane.frame(0).text()
}

// Types the keys, and waits for the screen to show the text.
fn press(shell: HostProcess, keys: Str, expected: Str) {
  shell.type_text(keys)
  expect becomes_true(1s, () => screen(shell).contains(expected))
}

fn with_editor(scene: fn(HostProcess)) {
  with_files([], () => {
    shell = start_command("", has_terminal: true)
    press(shell, "", "adducts>")
    scene(shell)
  })
}

test "Tab completes names and commands" with scenarios {
  with_editor(shell => {
    press(shell, "trptphn\t", "adducts> Tryptophan")
    press(shell, "\r", "[3M+2NH4]2+")
    press(shell, ":unl\t", "adducts> :unload")
    press(shell, "\u{3}:an\t", "adducts> :annotate")
    press(shell, "\u{3}:s\t", "adducts> :save")
    press(shell, "\u{3}:f\t", "adducts> :floor")
  })
}

test "Up recalls a line, Ctrl-C drops one, and Ctrl-D leaves" with scenarios {
  with_editor(shell => {
    press(shell, ":ppm 3\r", "The tolerance is 3 ppm.")
    press(shell, "\u{1b}[A0\r", "The tolerance is 30 ppm.")
    press(shell, "zzz\u{3}", "zzz")
    press(shell, ":ppm 4\r", "The tolerance is 4 ppm.")
    shell.type_text("\u{4}")
    expect shell.wait_for_exit(1s) == 0
  })
}

test ":quit leaves the editor" with scenarios {
  with_editor(shell => {
    shell.type_text(":quit\r")
    expect shell.wait_for_exit(1s) == 0
  })
}

test "each line of a paste is a command" with scenarios {
  with_editor(shell => {
    press(shell, "\u{1b}[200~:ppm 3\n:charge 4\u{1b}[201~\r", "The highest charge is 4.")
    expect screen(shell).contains("The tolerance is 3 ppm.")
  })
}

test "a terminal with no cursor control reads plain lines" with scenarios {
  with_files([], () => {
    shell = start_command("TERM=dumb", has_terminal: true)
    press(shell, ":ppm 3\r", "The tolerance is 3 ppm.")
  })
}

test "at any terminal, the earlier peaks can be saved after a refused :load" with scenarios {
  with_files([caffeine_csv, earlier_txt, broken_txt], () => {
    (setting, greeting) = each(("", "adducts>"), ("TERM=dumb", "or :help."))
    shell = start_command(
      "{setting} --catalog caffeine.csv --charge 1 --peaks earlier.txt",
      has_terminal: true,
    )
    press(shell, "", greeting)
    press(shell, ":load broken.txt\r", "isn't an m/z")
    press(shell, ":save a.csv\r", "Saved 1 row to a.csv.")
  })
}

test "a reader that goes away ends the shell quietly" with scenarios {
  with_files([], () => {
    shell = start_command("")
    shell.close_output()
    shell.type_text("caffeine\n")
    expect shell.wait_for_exit(1m) == 141 and shell.stderr() == ""
  })
}

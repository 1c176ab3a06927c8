// Whole scripts, whose replies and saved files are compared with those of src/shell_model.tests.
import csv
import server/scenarios { run_command }
import ../main { with_files }
import ../shell_model { PeakFile, Shell, Step }

// True if the words are the same, or `shown` is `exact` rounded to two or five places. The extra
// hundredth of a place allows for the program's masses, which are rounded to nine.
fn is_shown_as(exact: Str, shown: Str) -> Bool {
  if shown == exact { return true }
  places = (shown.cut('.').1 else "").size
  (some(wanted), some(number)) = (exact.to_float(), shown.to_float()) else return false
  places is 2 | 5 and (number - wanted).abs() * F64(10.pow(places)) <= 0.51
}

fn is_same_line(modeled: Str, printed: Str) -> Bool {
  (exact, shown) = (modeled.words().list(), printed.words().list())
  exact.size == shown.size and every at, word in exact { is_shown_as(word, shown[at]) }
}

fn check_against_model(steps: [Step]) {
  var modeled = Shell {}
  for step in steps { modeled.run(step) }

  with_files([], () => {
    for (name, contents) in shell_model.files() { scenarios.write_file("./{name}", contents) }
    finished =
      run_command("--catalog catalog", input: steps.map(step => "{step.line()}\n").join(""))
    printed = finished.stdout.lines()
    for at, line in modeled.printed {
      // Comparing the texts makes a failure show both.
      shown = printed.get(at) else "(nothing)"
      if not is_same_line(line, shown) { expect shown == line }
    }

    expect printed.size == modeled.printed.size
    expect finished.stderr.lines().size == modeled.refusals
    expect finished.exit_code == if modeled.refusals > 0 { 1 } else { 0 }

    saved = scenarios.read_file("saved")
    expect (saved is none) == (modeled.saved is none)
    if saved is some(text) and modeled.saved is some(rows) {
      written = csv.rows(text, ',')
      expect written.size == 1 + rows.size and written.all(cells => cells.size == 9)
      for at, row in rows { expect is_same_line(row, written[1 + at].join(" ")) }
    }
  })
}

type Steps = List<Step> where it.size <= 12

test "any commands print what the model does" (steps: Steps) with scenarios {
  check_against_model(steps)
}

test "any commands print what the model does, once there are hits" (steps: Steps) with scenarios {
  check_against_model(
    [Step.pick(:glycine), :load(each(PeakFile.narrow, :isotopic))] + steps + [Step.hits]
  )
}

test "a script saves as the model does, whatever follows a refused :load" (
  way: shell_model.BadLoad,
  steps: Steps,
) with scenarios {
  check_against_model([Step.load(:narrow), :load_badly(way)] + steps + [Step.save])
}

test "any list is annotated and saved as the model does, at any settings" with scenarios {
  check_against_model([
    Step.load(each(PeakFile.all)),
    :ppm(each(shell_model.Tolerance.all)),
    :mode(each(true, false)),
    :charge(each(1, 3)),
    :annotate,
    :save,
  ])
}

test "any floor gives the model's answers, even after a higher one" with scenarios {
  check_against_model([
    Step.floor(:above_all),
    :load(each(PeakFile.all)),
    :ppm(each(shell_model.Tolerance.usual, :wider_than_spacing)),
    :pick(:glycine),
    :floor(each(shell_model.Floor.all)),
    :annotate,
    :save,
  ])
}

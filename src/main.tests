// The helpers that run the real main on a simulated machine, and the tests of its help and its
// loop. The other tests of the shell are in shell_tests/, which has a file for each thing that a
// user does.
import server/scenarios { CommandResult, run_command, start_command }

// A file's name and its contents. One that several tests use is a constant, named after the file.
pub type File = (Str, [u8])

// Runs the scene on a machine that has just these files.
pub fn with_files(files: [File], scene: fn()) {
  scenarios.run(main, autostart: false, files: files, scene)
}

// These are used in several files of tests.
pub const caffeine_csv: File = ("caffeine.csv", "name,formula\nCaffeine,C8H10N4O2\n")
pub const gases_csv: File = ("gases.csv", "name,formula\nDinitrogen,N2\nArgon,Ar\n")

pub const small_csv: File =
  ("small.csv", "name,formula\nArgon,Ar\nTwin,H2\nTwin,He\nTwins,Ne\n\"Odd\u{1b}[2J\",Xe\n")

pub const earlier_txt: File = ("earlier.txt", "195.0877 15000\n")
pub const broken_txt: File = ("broken.txt", "217.0700 900\nabc 4\n")

// Returns what's printed by a run in which nothing is refused.
pub fn output(arguments: Str, input: Str) -> Text {
  finished = run_command(arguments, input: input)
  expect finished.exit_code == 0 and finished.stderr == ""
  finished.stdout
}

// Returns the errors of a run, with no options, in which a line is refused.
pub fn refusal(input: Str) -> Text {
  finished = run_command("", input: input)
  expect finished.exit_code == 1
  finished.stderr
}

// Returns a session for a test that needs no machine.
pub fn shell_with(catalog_text: Str) -> Session {
  Session(catalog_file.parse(catalog_text), Settings {
    max_charge: 1,
    polarity: :positive,
    tolerance: 5,
    floor: :off,
  })
}

pub fn reply_to(edit shell: Session, line: Str) -> Text {
  answer(edit shell, commands.parse(line)) else panic("it shouldn't quit")
}

pub fn tab_offers(shell: Session, typed: Str) -> List<Text> { complete(shell, typed).candidates }

test "a refused line is reported, and the next is still read" with scenarios {
  with_files([], () => {
    expect refusal("zzz\n:ions\n:frob\n:help me\n") == """
      adducts: no compound matches "zzz"
      adducts: pick a compound first, by typing part of its name
      adducts: there's no command :frob, and :help lists the ones there are
      adducts: usage: :help, to show this help

      """
  })
}

test "blank lines are skipped, and nothing is read after :quit" with scenarios {
  with_files([], () => { expect output("", "\n  \n:quit\nzzz\n") == "" })
}

test "--help lists the options" with scenarios {
  with_files([], () => {
    expect output(each("--help", "-h", "--ppm 3 --help"), "caffeine\n") == """
      usage: adducts [options]
      Lists the m/z values that a compound could explain. Type :help at the prompt for the commands.
        --catalog FILE  a CSV or TSV file with the columns name and formula
        --peaks FILE    a peak list to load
        --ppm X         the tolerance (5.00 by default)
        --floor X       ignore peaks under this intensity (off by default)
        --charge N      the highest charge (2 by default)
        --mode NAME     the polarity (one of positive, negative) (positive by default)
        -h, --help

      """
  })
}

test ":help lists every command" with scenarios {
  with_files([], () => {
    expect output("", each(":help\n", "\n  \n:help\n:quit\nzzz\n")) == """
      NAME                     pick a compound by part of its name
      NUMBER                   pick from the last list of matches
      :load FILE               load a peak list, in place of any other
      :unload                  forget the peak list
      :ppm X                   set the tolerance, from 0.01 to 1000000
      :floor X|off             ignore peaks under an intensity of 0 or more
      :charge N                set the highest charge, from 1 to 100
      :mode positive|negative  set the polarity
      :ions                    list the compound's expected ions
      :hits                    list the peaks that match those ions
      :annotate                match the peaks against the whole catalog
      :save FILE               write the annotation to a new CSV file
      :help                    show this help
      :quit                    leave, as Ctrl-D does

      """
  })
}

test "a reader that goes away ends the shell quietly" with scenarios {
  with_files([], () => {
    shell = start_command("")
    shell.close_output()
    shell.type_text("caffeine\n")
    expect shell.wait_for_exit(1m) == 141 and shell.stderr() == ""
  })
}

// The shell's command line, files and loop. No other module uses a port.
import cli
import io
import printf
import screen_io
import system
import terminal
import extra/prompt
import extra/term_ui
import ./catalog { Catalog }
import ./catalog_file
import ./commands { Command }
import ./floors { Floor }
import ./peak_file
import ./peaks { Tolerance }
import ./recipes { ChargeLimit, Polarity }
import ./session { Session, Settings }

const program_name = "adducts"

// Lists the m/z values that a compound could explain. Type :help at the prompt for the commands.
data Options {
  catalog: cli.File?,          // a CSV or TSV file with the columns name and formula
  peaks: cli.File?,            // a peak list to load
  ppm: Tolerance = 5,          // the tolerance
  floor: Floor = :off,         // ignore peaks under this intensity
  charge: ChargeLimit = 2,     // the highest charge
  mode: Polarity = :positive,  // the polarity
}

Options is cli.Cli {
  catalog as "--catalog FILE",
  peaks as "--peaks FILE",
  ppm as "--ppm X",
  floor as "--floor X",
  mode as "--mode"
}

// Something that the user has to mend, in their words.
type Mistake { messages: List<Text> }

fn mistake(message: Str) -> Mistake { Mistake { messages: [message] } }

fn Mistake.print(self) {
  for message in @messages {
    io.print_error("{program_name}: {printf.replace_control_chars(message)}")
  }
}

fn read_text(path: Path) -> Text {
  io.read_text(path) catch e { fail mistake("{e.unquoted()}") }
}

fn read_catalog(file: cli.File?) -> Catalog {
  path = (file else return catalog_file.built_in()).path()
  text = read_text(path)
  catalog_file.parse(text) catch e {
    fail Mistake { messages: e.rows.map(row => "{path}: {row}") }
  }
}

fn load_peaks(edit shell: Session, path: Path) -> Text {
  // The session gets all of the file's peaks, or else it's left as it was.
  claim before Session.load(_, _, given) {
    last read_text returned contents and peak_file.parse(contents) == given
  }

  claim if succeeds { Session.load called } else { identical(shell, old shell) }

  text = read_text(path)
  observed = peak_file.parse(text) catch e { fail mistake("{path}: {e}") }
  shell.load("{path}", observed)
}

fn save_annotation(shell: Session, path: Path) -> Text {
  claim before io.save_new(target, contents, _) {
    target.display() == path.display() and contents == shell.annotation_csv().text.bytes
  }

  // I'm only told that it's saved if it is.
  claim if succeeds { io.save_new returned _ }

  saved = shell.annotation_csv()
  io.save_new(path, saved.text) catch e { fail mistake("{e.unquoted()}") }
  name = printf.replace_control_chars("{path}")
  "Saved {saved.row_count.with_noun("row", "rows")} to {name}.\n"
}

// Whoever types at the prompt is the person running the shell, so they may name any of their files.
fn typed_path(name: Str) -> Path { system.any_path(name) }

// Returns the session, and what to say about its peak list.
fn start(options: Options) -> (Session, Text) {
  settings = Settings {
    max_charge: options.charge,
    polarity: options.mode,
    tolerance: options.ppm,
    floor: options.floor,
  }

  var shell = Session(read_catalog(options.catalog), settings)
  news = if options.peaks is some(file) { load_peaks(edit shell, file.path()) } else { "" }
  (shell, news)
}

// Returns the text to print, or none if the command is to quit.
fn answer(edit shell: Session, command: Command) -> Text? {
  match command {
    :nothing => ""
    :select(typed) => shell.select(typed)
    :load(name) => load_peaks(edit shell, typed_path(name))
    :unload => shell.unload()
    :set_tolerance(tolerance) => shell.set_tolerance(tolerance)
    :set_floor(floor) => shell.set_floor(floor)
    :set_charge(max_charge) => shell.set_charge(max_charge)
    :set_mode(polarity) => shell.set_mode(polarity)
    :ions => shell.show_ions()
    :hits => shell.show_hits()
    :annotate => shell.show_annotation()
    :save(name) => save_annotation(shell, typed_path(name))
    :help => commands.help()
    :quit => none
    :invalid(_, error) => fail mistake("{error}")
  }
}

type Outcome = answered | refused | quit

fn refuse(found: Mistake) -> Outcome {
  found.print()
  :refused
}

fn carry_out(edit shell: Session, command: Command) -> Outcome {
  reply = answer(edit shell, command) catch e {
    return match e {
      Mistake(found) => refuse(found)
      session.Refusal(refusal) => refuse(mistake("{refusal}"))
    }
  }

  io.write_stdout(reply else return :quit)
  :answered
}

// True if a list has been loaded since each :load that had a bad file, or named none.
spec fn has_loaded_since_refusals() -> Bool {
  (after load_peaks(_, _) failed _ { load_peaks returned _ })
    and after commands.parse(_) returned :invalid(_, :usage(:load)) { load_peaks returned _ }
}

// Runs piped input. Nobody may be watching, so a refused line shows in the exit code.
fn run_script(edit shell: Session) -> u8 {
  // A script never saves earlier peaks in place of a list that was refused.
  claim before io.save_new(_, _, _) { has_loaded_since_refusals() }

  var input = io.stdin(), exit_code: u8 = 0, may_save = true
  while input.read_line() is some(line) {
    invariant if may_save { has_loaded_since_refusals() }

    command = commands.parse(line.utf8_lossy())
    outcome = if command is :save(_) and not may_save {
      refuse(mistake("nothing is saved, since the last :load was refused"))
    } else {
      carry_out(edit shell, command)
    }

    if command is :load(_) | :invalid(some(:load), _) { may_save = outcome is :answered }
    if outcome is :refused { exit_code = 1 }
    if outcome is :quit { break }
  }

  exit_code
}

// Reads a terminal that has no cursor control. A refused :load is seen, so it doesn't stop a :save.
fn run_plain_terminal(edit shell: Session) -> u8 {
  var input = io.stdin(), exit_code: u8 = 0
  while input.read_line() is some(line) {
    outcome = carry_out(edit shell, commands.parse(line.utf8_lossy()))
    if outcome is :refused { exit_code = 1 }
    if outcome is :quit { break }
  }

  exit_code
}

fn complete(shell: Session, typed: Str) -> term_ui.Completions {
  candidates = if typed.starts_with(":") {
    commands.completions(typed)
  } else {
    shell.completions(typed)
  }

  term_ui.Completions { start: 0, candidates }
}

fn run_editor(edit shell: Session) {
  var editor = prompt.Input.new("{program_name}> ", [])
  loop {
    entered = terminal.prompt(screen => with screen_io.ScreenIo = screen {
      editor.read(complete: typed => complete(shell, typed))
    })

    match entered {
      // A paste may have several lines.
      :text(text) => for line in text.lines() {
        if carry_out(edit shell, commands.parse(line)) is :quit { return }
      }
      :interrupted => {}
      :eof => return
    }
  }
}

fn run(take shell: Session, news: Str) -> u8 {
  io.write_stdout(news)
  if not Terminal.is_terminal(:input) { return run_script(edit shell) }

  io.write_stdout(
    "{shell.catalog_size().with_noun("compound", "compounds")}. Type part of a name, or :help.\n"
  )
  run_editor(edit shell) catch terminal.NoTerminal(_) { return run_plain_terminal(edit shell) }

  0
}

// Reads the command line, and returns the exit code.
fn run_command_line() -> u8 {
  options = cli.read<Options>(program_name, prints_help: false) catch e {
    if e.reason is not :help { return cli.report(e) }
    for line in e.help { io.write_stdout("{line}\n") }
    return 0
  }

  (shell, news) = start(options) catch e {
    e.print()
    return 2
  }

  run(shell, news)
}

fn main() -> u8 {
  // Console can't report that output was lost, so nothing is printed with it.
  claim Console.print never called and Console.line never called

  // Nothing is written but new files, so no file of mine can change.
  claim never uses files except [files.read, io.save_new]

  run_command_line() catch e {
    // The reader has all that it wants, as after `| head`. Shells use 141 for that.
    if e is io.Error(error) and error.reason is :closed { return 141 }
    mistake("{e}").print()
    3
  }
}

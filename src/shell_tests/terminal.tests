// Typing at a terminal, with the line editor or without it.
import extra/tui
import server/scenarios { HostProcess, becomes_true, start_command }
import ../main { broken_txt, caffeine_csv, earlier_txt, with_files }

fn screen(shell: HostProcess) -> Text {
  var pane = tui.Pane.new(80, 24, 0)
  _ = pane.push(shell.terminal_output().bytes)
  pane.frame(0).text()
}

// Types the keys, and waits for the screen to show the text.
fn press(shell: HostProcess, keys: Str, expected: Str) {
  shell.type_text(keys)
  expect becomes_true(1s, () => screen(shell).contains(expected))
}

fn with_editor(scene: fn(HostProcess)) {
  with_files([], () => {
    shell = start_command("", has_terminal: true)
    press(shell, "", "adducts>")
    scene(shell)
  })
}

test "Tab completes names and commands" with scenarios {
  with_editor(shell => {
    press(shell, "trptphn\t", "adducts> Tryptophan")
    press(shell, "\r", "[3M+2NH4]2+")
    press(shell, ":unl\t", "adducts> :unload")
    press(shell, "\u{3}:an\t", "adducts> :annotate")
    press(shell, "\u{3}:s\t", "adducts> :save")
    press(shell, "\u{3}:f\t", "adducts> :floor")
  })
}

test "Up recalls a line, Ctrl-C drops one, and Ctrl-D leaves" with scenarios {
  with_editor(shell => {
    press(shell, ":ppm 3\r", "The tolerance is 3 ppm.")
    press(shell, "\u{1b}[A0\r", "The tolerance is 30 ppm.")
    press(shell, "zzz\u{3}", "zzz")
    press(shell, ":ppm 4\r", "The tolerance is 4 ppm.")
    shell.type_text("\u{4}")
    expect shell.wait_for_exit(1s) == 0
  })
}

test ":quit leaves the editor" with scenarios {
  with_editor(shell => {
    shell.type_text(":quit\r")
    expect shell.wait_for_exit(1s) == 0
  })
}

test "each line of a paste is a command" with scenarios {
  with_editor(shell => {
    press(shell, "\u{1b}[200~:ppm 3\n:charge 4\u{1b}[201~\r", "The highest charge is 4.")
    expect screen(shell).contains("The tolerance is 3 ppm.")
  })
}

test "a terminal with no cursor control reads plain lines" with scenarios {
  with_files([], () => {
    shell = start_command("TERM=dumb", has_terminal: true)
    press(shell, ":ppm 3\r", "The tolerance is 3 ppm.")
  })
}

test "a refused line shows in the exit code of a terminal with no cursor control" with scenarios {
  with_files([], () => {
    shell = start_command("TERM=dumb", has_terminal: true)
    press(shell, "zzz\r", "no compound matches")
    shell.type_text(":quit\r")
    expect shell.wait_for_exit(1s) == 1
  })
}

test "at any terminal, the earlier peaks can be saved after a refused :load" with scenarios {
  with_files([caffeine_csv, earlier_txt, broken_txt], () => {
    (setting, greeting) = each(("", "adducts>"), ("TERM=dumb", "or :help."))
    shell = start_command(
      "{setting} --catalog caffeine.csv --charge 1 --peaks earlier.txt",
      has_terminal: true,
    )
    press(shell, "", greeting)
    press(shell, ":load broken.txt\r", "isn't an m/z")
    press(shell, ":save a.csv\r", "Saved 1 row to a.csv.")
  })
}

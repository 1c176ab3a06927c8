// The file that :save writes, and when it's refused.
import csv
import server/scenarios { CommandResult, run_command }
import ../main { File, broken_txt, caffeine_csv, earlier_txt, output, shell_with, with_files }
import ../peak_file

const xanthine_csv: File = ("xanthine.csv", "name,formula\n\"1,3,7-Trimethylxanthine\",C8H10N4O2\n")
const xanthine_txt: File = ("xanthine.txt", "195.0877 15000\n196.0910 1300\n100.5000 80\n")

const xanthine_options = "--catalog xanthine.csv --peaks xanthine.txt"
const xanthine_loaded = "Loaded 3 peaks from xanthine.txt.\n"

fn disk_files() -> Map<Text, List<u8>> { scenarios.main_host().edit_disk(disk => disk.files) }

test "a saved file has every peak, for the settings as they are now" with scenarios {
  with_files([xanthine_csv, xanthine_txt], () => {
    input = ":save out.csv\n:load xanthine.txt\n:save out.csv\n:charge 1\n:save my run.csv\n"
    expect run_command("--catalog xanthine.csv", input: input) == CommandResult {
      exit_code: 1,
      stdout: xanthine_loaded
        + "Saved 4 rows to out.csv.\nThe highest charge is 1.\nSaved 3 rows to my run.csv.\n",
      stderr: "adducts: no peak list is loaded\n",
    }

    saved = """
      line,observed,intensity,compound,ion,formula,expected,ppm,13C
      3,100.50000,80,,,,,,
      1,195.08770,15000,"1,3,7-Trimethylxanthine",[M+H]+,C8H11N4O2,195.08765,+0.25,yes
      1,195.08770,15000,"1,3,7-Trimethylxanthine",[2M+2H]2+,C16H22N8O4,195.08765,+0.25,no
      2,196.09100,1300,"1,3,7-Trimethylxanthine",[M+H]+,C8H11N4O2,196.09101,-0.03,M+1

      """
    expect scenarios.read_file("out.csv") == saved
    expect scenarios.read_file("my run.csv")?.lines().map(line => Text(line))
      == saved.lines().filter(line => not line.contains("[2M")).map(line => Text(line))
  })
}

test "one row and no rows can be saved" with scenarios {
  (peak_text, count, rows) = each(("7", "1 row", "1,7.00000,,,,,,,\n"), ("", "0 rows", ""))
  with_files([("short.txt", peak_text)], () => {
    expect output("--peaks short.txt", ":save out.csv\n").ends_with("\nSaved {count} to out.csv.\n")
    expect scenarios.read_file("out.csv")
      == "line,observed,intensity,compound,ion,formula,expected,ppm,13C\n{rows}"
  })
}

test "a saved name reads back whole" {
  name = each("a,b", "5\" b", "\"a\", \"b\"", "(-)-Menthol", "-a", "=a", "a\tb", "Σ;'", "007")
  var shell = shell_with("name,formula\n\"{name.replace("\"", "\"\"")}\",Ar\n")
  _ = shell.load("run", peak_file.parse("40.9697"))
  expect csv.rows(shell.annotation_csv().text, ',').map(row => row[3]) == ["compound", name]
}

test "saving never changes a file that exists" with scenarios {
  with_files([xanthine_csv, xanthine_txt], () => {
    _ = output(xanthine_options, ":save out.csv\n")
    before = disk_files()
    input = ":save out.csv\n:save xanthine.txt\n:save xanthine.csv\n:load xanthine.txt\n:annotate\n"
    finished = run_command(xanthine_options, input: input)
    expect finished.exit_code == 1 and disk_files() == before
    expect finished.stderr.lines().map(line => Text(line))
      == ["out.csv", "xanthine.txt", "xanthine.csv"].map(
        name => "adducts: {name}: it already exists"
      )
    expect finished.stdout == xanthine_loaded + xanthine_loaded + """
      line   observed  intensity  compound                 ion        formula      expected    ppm  13C
         1  195.08770      15000  1,3,7-Trimethylxanthine  [M+H]+     C8H11N4O2   195.08765  +0.25  yes
         1  195.08770      15000  1,3,7-Trimethylxanthine  [2M+2H]2+  C16H22N8O4  195.08765  +0.25  no
         2  196.09100       1300  1,3,7-Trimethylxanthine  [M+H]+     C8H11N4O2   196.09101  -0.03  M+1
      2 of 3 peaks explained within 5 ppm in xanthine.txt, 2 with 13C

      """
  })
}

test "a save that fails is refused, leaves no file, and the shell goes on" with scenarios {
  with_files([xanthine_csv, xanthine_txt], () => {
    (name, free_bytes) = each(("out.csv", 0), ("out.csv", 100), ("none/out.csv", 1_000_000))
    scenarios.main_host().edit_disk(disk => { disk.free_bytes = free_bytes })
    before = disk_files()
    finished = run_command(xanthine_options, input: ":save {name}\n:unload\n")
    expect finished.exit_code == 1 and finished.stderr.starts_with("adducts: {name}: ")
    expect finished.stdout == xanthine_loaded + "Unloaded xanthine.txt.\n"
      and disk_files() == before
  })
}

test "a file that exists is called so, even on a full disk" with scenarios {
  with_files([xanthine_csv, xanthine_txt], () => {
    scenarios.main_host().edit_disk(disk => { disk.free_bytes = 0 })
    expect run_command(xanthine_options, input: ":save xanthine.csv\n").stderr.contains("exists")
  })
}

test "whichever step of a save fails, no partial file is left" with scenarios {
  with_files([xanthine_csv, xanthine_txt], () => {
    _ = output(xanthine_options, ":save whole.csv\n")
    before = disk_files()
    var after = copy before
    after["out.csv"] = before["whole.csv"]

    step = each(0..8)
    scenarios.main_host().edit_disk(disk => { disk.failing_changes = [step] })
    finished = run_command(xanthine_options, input: ":save out.csv\n")

    // The last step syncs the folder, when the whole file already has its name.
    last_step = 4
    expect finished.exit_code == if step <= last_step { 1 } else { 0 }
    expect disk_files() == if step < last_step { before } else { after }
  })
}

test "a kill or a power loss leaves the whole file or none" with scenarios {
  with_files([xanthine_csv, xanthine_txt], () => {
    scenarios.check_all_or_nothing(xanthine_options, input: ":save out.csv\n")
  })
}

test "of two shells that save to one name, the later is refused" with scenarios {
  with_files([xanthine_csv, xanthine_txt], () => {
    scenarios.check_concurrent(
      xanthine_options,
      "{xanthine_options} --charge 1",
      first_input: ":save out.csv\n",
      second_input: ":save out.csv\n",
    )
  })
}

const mended_txt: File = ("mended.txt", "217.0700 900\n300.5000 4\n")

const save_refused = "adducts: nothing is saved, since the last :load was refused\n"

test "a script doesn't save earlier peaks in place of a list that was refused" with scenarios {
  with_files([caffeine_csv, earlier_txt, broken_txt, mended_txt], () => {
    finished = run_command(
      "--catalog caffeine.csv --charge 1",
      input: ":load earlier.txt\n:save a.csv\n:load broken.txt\n:save b.csv\n:annotate\n"
        + ":save again.csv\n:load mended.txt\n:save m.csv\n",
    )
    expect scenarios.read_file(each("b.csv", "again.csv")) is none
    expect finished.exit_code == 1
    expect finished.stderr
      == "adducts: broken.txt: line 2: \"abc\" isn't an m/z\n" + save_refused.repeat(2)
    expect finished.stdout == """
      Loaded 1 peak from earlier.txt.
      Saved 1 row to a.csv.
      line   observed  intensity  compound  ion     formula     expected    ppm  13C
         1  195.08770      15000  Caffeine  [M+H]+  C8H11N4O2  195.08765  +0.25  no
      1 of 1 peak explained within 5 ppm in earlier.txt, 0 with 13C
      Loaded 2 peaks from mended.txt.
      Saved 2 rows to m.csv.

      """
  })
}

test "a :load with a missing file or no name stops a save, and other refusals don't"
    with scenarios {
  with_files([caffeine_csv, earlier_txt, mended_txt], () => {
    finished = run_command(
      "--catalog caffeine.csv --charge 1 --peaks mended.txt",
      input: ":ppm wide\n:save b.csv\n:load missing.txt\n:save x.csv\n:load earlier.txt\n:load\n"
        + ":save y.csv\n:load earlier.txt\n:save again.csv\n",
    )
    expect scenarios.read_file(each("x.csv", "y.csv")) is none
    expect finished.exit_code == 1 and finished.stderr.count(save_refused) == 2
    expect finished.stdout == """
      Loaded 2 peaks from mended.txt.
      Saved 2 rows to b.csv.
      Loaded 1 peak from earlier.txt.
      Loaded 1 peak from earlier.txt.
      Saved 1 row to again.csv.

      """
  })
}

test "a :load with a tab stops a save, and a mistyped one doesn't" with scenarios {
  with_files([caffeine_csv, earlier_txt, mended_txt], () => {
    finished = run_command(
      "--catalog caffeine.csv --charge 1",
      input: ":load earlier.txt\n:laod mended.txt\n:save one.csv\n:load\tmended.txt\n"
        + ":save two.csv\n:ppm 4\n:save two.csv\n:load mended.txt\n:save two.csv\n",
    )
    expect finished.exit_code == 1 and finished.stderr.count(save_refused) == 2
    expect finished.stdout == """
      Loaded 1 peak from earlier.txt.
      Saved 1 row to one.csv.
      The tolerance is 4 ppm.
      Loaded 2 peaks from mended.txt.
      Saved 2 rows to two.csv.

      """
  })
}

// Loading peak lists that could be misread. src/peak_file.tests tries many more, without the shell.
import server/scenarios { CommandResult, run_command }
import ../main { File, caffeine_csv, output, refusal, with_files }

test "a peak list with bare CRs and no intensities gives all of its hits" with scenarios {
  with_files([("mac.txt", "# c\r195.0877\r217.0696\r")], () => {
    expect output("--peaks mac.txt --charge 1", "caffeine\n").ends_with("""
      2 hits within 5 ppm in mac.txt
      ion      formula            m/z   observed    ppm  intensity  13C
      [M+H]+   C8H11N4O2    195.08765  195.08770  +0.25             no
      [M+Na]+  C8H10N4NaO2  217.06960  217.06960  +0.02             no

      """)
  })
}

test "lines are numbered as an editor shows them, with any mix of endings" with scenarios {
  files: List<File> = [
    caffeine_csv,
    (
      "mixed.txt",
      "\u{feff}# QC 1\r\n\r\n217.0700 900\r195.0877 15000\r\r\n# 300.5 4\n196.0910 1300",
    ),
    ("mixed_bad.txt", "100\r101\r\n102\n\rabc\n"),
  ]
  with_files(files, () => {
    finished = run_command(
      "--catalog caffeine.csv --charge 1",
      input: ":load mixed.txt\n:load mixed_bad.txt\n:annotate\n",
    )
    expect finished.exit_code == 1
    expect finished.stderr == "adducts: mixed_bad.txt: line 5: \"abc\" isn't an m/z\n"
    expect finished.stdout == """
      Loaded 3 peaks from mixed.txt.
      line   observed  intensity  compound  ion      formula       expected    ppm  13C
         4  195.08770      15000  Caffeine  [M+H]+   C8H11N4O2    195.08765  +0.25  yes
         7  196.09100       1300  Caffeine  [M+H]+   C8H11N4O2    196.09101  -0.03  M+1
         3  217.07000        900  Caffeine  [M+Na]+  C8H10N4NaO2  217.06960  +1.86  no
      3 of 3 peaks explained within 5 ppm in mixed.txt, 2 with 13C

      """
  })
}

test "a column with decimal commas isn't loaded as whole numbers" with scenarios {
  with_files([("commas.txt", "195,0877\n217,0700\n")], () => {
    expect run_command("--peaks commas.txt", input: "caffeine\n") == CommandResult {
      exit_code: 2,
      stderr: "adducts: commas.txt: line 1: the comma may be a decimal comma: "
        + "use a decimal point, or add the header mz,intensity\n",
    }
  })
}

test "whole numbers load if a comma can't be a decimal comma" with scenarios {
  files: List<File> = [
    ("header.csv", "mz,intensity\n195,877\n"),
    ("spaces.txt", "195 877\n"),
    ("point.csv", "200,50\n195.0877,900\n"),
    ("pasted.csv", "# pasted\n1,950877E+02\n"),
  ]
  with_files(files, () => {
    finished = run_command(
      "",
      input: ":load header.csv\n:load spaces.txt\n:load point.csv\n:load pasted.csv\n:unload\n",
    )
    expect finished.stdout == """
      Loaded 1 peak from header.csv.
      Loaded 1 peak from spaces.txt.
      Loaded 2 peaks from point.csv.
      Unloaded point.csv.

      """
    expect finished.exit_code == 1
    expect finished.stderr.starts_with(
      "adducts: pasted.csv: line 2: the comma may be a decimal comma"
    )
  })
}

test "a peak that starts with # isn't dropped for a later # and a space" with scenarios {
  with_files([("labels.csv", "id,mz,note\n1,217.0700,\n#2,195.0877,see # 1\n")], () => {
    expect run_command("--peaks labels.csv") == CommandResult {
      exit_code: 2,
      stderr: "adducts: labels.csv: line 3: "
        + "this may be a peak or a comment: remove the #, or put a space after it\n",
    }
  })
}

const use_tabs_or_commas =
  "a column's name seems to have a space in it: use tabs or commas between the cells\n"

test "a quoted name with a space doesn't let another column load as the m/z" with scenarios {
  quoted = "\"RT min\" \"mz\" \"area\" \"sample\"\n3.2 195.0877 15000 \"QC 1\"\n"
  with_files([("quoted.txt", quoted)], () => {
    expect run_command("--peaks quoted.txt", input: "caffeine\n")
      == CommandResult { exit_code: 2, stderr: "adducts: quoted.txt: line 1: {use_tabs_or_commas}" }
  })
}

test "a name that spaces would split is refused at the header's line" with scenarios {
  (line, text) = each(
    (1, "RT (min)  m/z       Area   Acquired\n3.2       195.0877  15000  2027-01-07 14:30\n"),
    (2, "# QC\n        mz intensity RT [min]\n1 195.0877     15000      3.2\n"),
    (1, "\"mz\" \"RT min\" \"intensity\" \"SN\" \"sample\"\n195.0877 3.2 15000 48 \"QC 1\"\n"),
  )
  with_files([("split.txt", text)], () => {
    expect refusal(":load split.txt\n") == "adducts: split.txt: line {line}: {use_tabs_or_commas}"
  })
}

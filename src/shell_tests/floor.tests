// What :floor and --floor do to the hits, the annotation and the saved file.
import server/scenarios { run_command }
import ../main { File, output, with_files }

const coffee_csv: File = ("coffee.csv", "name,formula\nCaffeine,C8H10N4O2\nGlucose,C6H12O6\n")

const noisy_txt: File =
  ("noisy.txt", "195.0877 15000\n196.0910 1300\n217.0700 900\n300.5000 4000\n203.0526 80\n")

test "a peak under the floor has no row, and is counted apart" with scenarios {
  with_files([coffee_csv, noisy_txt], () => {
    options = "--catalog coffee.csv --charge 1 --peaks noisy.txt --floor 1000"
    expect output(options, ":annotate\n") == """
      Loaded 5 peaks from noisy.txt.
      line   observed  intensity  compound  ion     formula     expected    ppm  13C
         1  195.08770      15000  Caffeine  [M+H]+  C8H11N4O2  195.08765  +0.25  yes
         2  196.09100       1300  Caffeine  [M+H]+  C8H11N4O2  196.09101  -0.03  M+1
      2 of 3 peaks explained within 5 ppm in noisy.txt, 2 with 13C, ignoring 2 peaks under 1000

      """
    expect output(options, "glucose\n")
      .ends_with("\n\n0 hits within 5 ppm in noisy.txt, ignoring 2 peaks under 1000\n")
  })
}

test "a peak under the floor is no evidence, and the floor outlasts a list" with scenarios {
  files: List<File> = [
    coffee_csv,
    ("weak_ion.txt", "195.0877 400\n196.0910 9000\n"),
    ("weak_13c.txt", "195.0877 9000\n196.0910 400\n"),
    ("two_ions.txt", "195.0877 400\n195.0878 9000\n196.0910 700\n"),
  ]
  with_files(files, () => {
    expect output(
      "--catalog coffee.csv --charge 1 --floor 500",
      ":load weak_ion.txt\n:annotate\n:load weak_13c.txt\n:annotate\n:unload\n"
        + ":load two_ions.txt\n:annotate\n",
    ) == """
      Loaded 2 peaks from weak_ion.txt.
      0 of 1 peak explained within 5 ppm in weak_ion.txt, 0 with 13C, ignoring 1 peak under 500
      Loaded 2 peaks from weak_13c.txt.
      line   observed  intensity  compound  ion     formula     expected    ppm  13C
         1  195.08770       9000  Caffeine  [M+H]+  C8H11N4O2  195.08765  +0.25  no
      1 of 1 peak explained within 5 ppm in weak_13c.txt, 0 with 13C, ignoring 1 peak under 500
      Unloaded weak_13c.txt.
      Loaded 3 peaks from two_ions.txt.
      line   observed  intensity  compound  ion     formula     expected    ppm  13C
         2  195.08780       9000  Caffeine  [M+H]+  C8H11N4O2  195.08765  +0.76  yes
         3  196.09100        700  Caffeine  [M+H]+  C8H11N4O2  196.09101  -0.03  M+1
      2 of 2 peaks explained within 5 ppm in two_ions.txt, 2 with 13C, ignoring 1 peak under 500

      """
  })
}

test "a saved file keeps the peaks under the floor, unexplained" with scenarios {
  with_files([coffee_csv, noisy_txt], () => {
    expect output(
      "--catalog coffee.csv --charge 1 --peaks noisy.txt --floor 2000",
      ":save out.csv\n",
    ) == "Loaded 5 peaks from noisy.txt.\nSaved 5 rows to out.csv.\n"
    expect scenarios.read_file("out.csv") == """
      line,observed,intensity,compound,ion,formula,expected,ppm,13C
      1,195.08770,15000,Caffeine,[M+H]+,C8H11N4O2,195.08765,+0.25,no
      2,196.09100,1300,,,,,,
      5,203.05260,80,,,,,,
      3,217.07000,900,,,,,,
      4,300.50000,4000,,,,,,

      """
  })
}

test "a new floor shows the hits again, and a lower one brings peaks back" with scenarios {
  with_files([coffee_csv, noisy_txt], () => {
    options = "--catalog coffee.csv --charge 1 --peaks noisy.txt"
    heading = "Caffeine: C8H10N4O2, 194.08038 Da\n45 ions in positive mode, with charges up to 1"
    expect output(options, "caffeine\n:floor 1000\n:floor 2E+03\n:floor 900\n:floor off\n")
      == output(options, "caffeine\n") + """
        The floor is 1000.
        {heading}
        1 hit within 5 ppm in noisy.txt, ignoring 2 peaks under 1000
        ion     formula          m/z   observed    ppm  intensity  13C
        [M+H]+  C8H11N4O2  195.08765  195.08770  +0.25      15000  yes
        The floor is 2E+03.
        {heading}
        1 hit within 5 ppm in noisy.txt, ignoring 3 peaks under 2E+03
        ion     formula          m/z   observed    ppm  intensity  13C
        [M+H]+  C8H11N4O2  195.08765  195.08770  +0.25      15000  no
        The floor is 900.
        {heading}
        2 hits within 5 ppm in noisy.txt, ignoring 1 peak under 900
        ion      formula            m/z   observed    ppm  intensity  13C
        [M+H]+   C8H11N4O2    195.08765  195.08770  +0.25      15000  yes
        [M+Na]+  C8H10N4NaO2  217.06960  217.07000  +1.86        900  no
        The floor is off.
        {heading}
        2 hits within 5 ppm in noisy.txt
        ion      formula            m/z   observed    ppm  intensity  13C
        [M+H]+   C8H11N4O2    195.08765  195.08770  +0.25      15000  yes
        [M+Na]+  C8H10N4NaO2  217.06960  217.07000  +1.86        900  no

        """
  })
}

test "a peak at the floor is kept, and so is one with no intensity" with scenarios {
  edges = "mz,intensity\n# QC 1\n195.0877,1e3\n196.0910,\n217.0700,999.9\n203.0526,1000.0\n"
    + "181.0707,-4\n219.0265,0\n"
  with_files([coffee_csv, ("edges.csv", edges)], () => {
    expect output(
      "--catalog coffee.csv --charge 1 --peaks edges.csv",
      ":floor 1000\n:annotate\n:floor 0\n:annotate\n",
    ) == """
      Loaded 6 peaks from edges.csv.
      The floor is 1000.
      line   observed  intensity  compound  ion      formula     expected    ppm  13C
         3  195.08770        1e3  Caffeine  [M+H]+   C8H11N4O2  195.08765  +0.25  yes
         4  196.09100             Caffeine  [M+H]+   C8H11N4O2  196.09101  -0.03  M+1
         6  203.05260     1000.0  Glucose   [M+Na]+  C6H12NaO6  203.05261  -0.04  no
      3 of 3 peaks explained within 5 ppm in edges.csv, 2 with 13C, ignoring 3 peaks under 1000
      The floor is 0.
      line   observed  intensity  compound  ion      formula       expected    ppm  13C
         3  195.08770        1e3  Caffeine  [M+H]+   C8H11N4O2    195.08765  +0.25  yes
         4  196.09100             Caffeine  [M+H]+   C8H11N4O2    196.09101  -0.03  M+1
         6  203.05260     1000.0  Glucose   [M+Na]+  C6H12NaO6    203.05261  -0.04  no
         5  217.07000      999.9  Caffeine  [M+Na]+  C8H10N4NaO2  217.06960  +1.86  no
         8  219.02650          0  Glucose   [M+K]+   C6H12KO6     219.02655  -0.21  no
      5 of 5 peaks explained within 5 ppm in edges.csv, 2 with 13C, ignoring 1 peak under 0

      """
  })
}

test "a floor may ignore every peak, or none" with scenarios {
  with_files([coffee_csv, noisy_txt, ("bare.txt", "195.0877\n196.0910\n")], () => {
    input = ":floor 1e6\n:load noisy.txt\n:annotate\n:load bare.txt\n:annotate\n"
    expect output("--catalog coffee.csv --charge 1", input) == """
      The floor is 1e6.
      Loaded 5 peaks from noisy.txt.
      0 of 0 peaks explained within 5 ppm in noisy.txt, 0 with 13C, ignoring 5 peaks under 1e6
      Loaded 2 peaks from bare.txt.
      line   observed  intensity  compound  ion     formula     expected    ppm  13C
         1  195.08770             Caffeine  [M+H]+  C8H11N4O2  195.08765  +0.25  yes
         2  196.09100             Caffeine  [M+H]+  C8H11N4O2  196.09101  -0.03  M+1
      2 of 2 peaks explained within 5 ppm in bare.txt, 2 with 13C, ignoring 0 peaks under 1e6

      """
  })
}

test "a bad floor is refused, and the earlier one stays" with scenarios {
  with_files([coffee_csv, ("faint.txt", "195.0877 100\n217.0700 0.25\n")], () => {
    finished = run_command(
      "--catalog coffee.csv --charge 1 --peaks faint.txt --floor off",
      input: ":annotate\n:floor 0.50\n:floor -1\n:floor\n:floor high\n:floor nan\n:floor 1,000\n"
        + ":annotate\n",
    )
    usage = "adducts: usage: :floor X|off, to ignore peaks under an intensity of 0 or more\n"
    expect finished.exit_code == 1 and finished.stderr == usage.repeat(5)
    expect finished.stdout == """
      Loaded 2 peaks from faint.txt.
      line   observed  intensity  compound  ion      formula       expected    ppm  13C
         1  195.08770        100  Caffeine  [M+H]+   C8H11N4O2    195.08765  +0.25  no
         2  217.07000       0.25  Caffeine  [M+Na]+  C8H10N4NaO2  217.06960  +1.86  no
      2 of 2 peaks explained within 5 ppm in faint.txt, 0 with 13C
      The floor is 0.50.
      line   observed  intensity  compound  ion     formula     expected    ppm  13C
         1  195.08770        100  Caffeine  [M+H]+  C8H11N4O2  195.08765  +0.25  no
      1 of 1 peak explained within 5 ppm in faint.txt, 0 with 13C, ignoring 1 peak under 0.50

      """
  })
}

test "a bad floor stops the shell from starting" with scenarios {
  with_files([coffee_csv], () => {
    finished = run_command(
      "--catalog coffee.csv --charge 1 --floor {each("lots", "-1", "''")}",
      input: ":floor 5\n",
    )
    expect finished.exit_code == 2 and finished.stdout == ""
    expect finished.stderr.contains("--floor must be off, or a number that isn't negative")
  })
}

// A picked compound's two tables, and the settings and loads that change them.
import server/scenarios { run_command }
import ../main { File, output, refusal, small_csv, with_files }

test "a compound's ions are listed, apart from the impossible ones" with scenarios {
  with_files([small_csv], () => {
    expect output("--catalog small.csv --charge 1", "argon\n") == """
      Argon: Ar, 39.96238 Da
      12 ions in positive mode, with charges up to 1
      ion        formula        m/z
      [M+H]+     ArH       40.96966
      [M+Na]+    ArNa      62.95160
      [M+K]+     ArK       78.92554
      [M+NH4]+   ArH4N     57.99621
      [2M+H]+    Ar2H      80.93204
      [2M+Na]+   Ar2Na    102.91399
      [2M+K]+    Ar2K     118.88792
      [2M+NH4]+  Ar2H4N    97.95859
      [3M+H]+    Ar3H     120.89443
      [3M+Na]+   Ar3Na    142.87637
      [3M+K]+    Ar3K     158.85031
      [3M+NH4]+  Ar3H4N   137.92097

      """
  })
}

test "a new setting lists the compound again, as its option would" with scenarios {
  with_files([], () => {
    expect output("", "glucose\n:charge 3\n").ends_with(output("--charge 3", "glucose\n"))
    expect output("", ":mode negative\nglucose\n")
      == "The mode is negative.\n" + output("--mode negative", "glucose\n")
    expect output("--mode negative", "glucose\n").contains(" 179.05611\n")
  })
}

test "each setting shows again just the tables that it changes" with scenarios {
  files: List<File> = [
    ("argon.csv", "name,formula\nArgon,Ar\n"),
    ("argon.txt", "40.9697 80\n74.9322 30\n20.9885 7\n"),
  ]
  with_files(files, () => {
    finished = run_command(
      "--catalog argon.csv --charge 1 --peaks argon.txt",
      input: "argon\n:mode negative\n:ppm 7.5\n:mode positive\n:charge 2\n:unload\n:ppm 3\n:hits\n",
    )
    expect finished.exit_code == 1 and finished.stderr == "adducts: no peak list is loaded\n"

    ions = output("--catalog argon.csv --charge 1", "argon\n")
    anions = output("--catalog argon.csv --charge 1 --mode negative", "argon\n")
    more_ions = output("--catalog argon.csv --charge 2", "argon\n")
    expect finished.stdout == """
      Loaded 3 peaks from argon.txt.
      {ions}
      1 hit within 5 ppm in argon.txt
      ion     formula       m/z  observed    ppm  intensity  13C
      [M+H]+  ArH      40.96966  40.96970  +0.99         80  n/a
      The mode is negative.
      {anions}
      0 hits within 5 ppm in argon.txt
      The tolerance is 7.5 ppm.
      Argon: Ar, 39.96238 Da
      18 ions in negative mode, with charges up to 1
      1 hit within 7.5 ppm in argon.txt
      ion      formula       m/z  observed    ppm  intensity  13C
      [M+Cl]-  ArCl     74.93178  74.93220  +5.55         30  n/a
      The mode is positive.
      {ions}
      1 hit within 7.5 ppm in argon.txt
      ion     formula       m/z  observed    ppm  intensity  13C
      [M+H]+  ArH      40.96966  40.96970  +0.99         80  n/a
      The highest charge is 2.
      {more_ions}
      3 hits within 7.5 ppm in argon.txt
      ion        formula       m/z  observed    ppm  intensity  13C
      [M+H]+     ArH      40.96966  40.96970  +0.99         80  n/a
      [M+2H]2+   ArH2     20.98847  20.98850  +1.52          7  n/a
      [2M+2H]2+  Ar2H2    40.96966  40.96970  +0.99         80  n/a
      Unloaded argon.txt.
      The tolerance is 3 ppm.

      """
  })
}

test "a bad setting is refused, and changes nothing" with scenarios {
  with_files([], () => {
    for line in [
      ":charge 0", ":charge 101", ":charge 1.5", ":charge", ":mode up", ":ppm 0", ":ppm -5",
      ":ppm nan",
    ] {
      finished = run_command("", input: "{line}\nglucose\n")
      expect finished.stderr.starts_with("adducts: usage: ")
      expect finished.stdout == output("", "glucose\n")
    }
  })
}

const run_1_txt: File = ("run 1.txt", "217.0700 900\n195.0877 15000\n300.1234 70\n389.1650 120\n")

const caffeine_hits = """
  4 hits within 5 ppm in run 1.txt
  ion         formula              m/z   observed    ppm  intensity  13C
  [M+H]+      C8H11N4O2      195.08765  195.08770  +0.25      15000  no
  [M+Na]+     C8H10N4NaO2    217.06960  217.07000  +1.86        900  no
  [2M+2H]2+   C16H22N8O4     195.08765  195.08770  +0.25      15000  no
  [2M+2Na]2+  C16H20N8Na2O4  217.06960  217.07000  +1.86        900  no

  """

test "hits follow the ions, with their errors" with scenarios {
  with_files([run_1_txt], () => {
    expected = "Loaded 4 peaks from run 1.txt.\n" + output("", "caffeine\n") + "\n" + caffeine_hits
    expect output("--peaks 'run 1.txt'", "caffeine\n") == expected
    expect output("", ":load run 1.txt\ncaffeine\n") == expected
  })
}

test "a hit says whether another peak is its M+1" with scenarios {
  with_files([("isotopes.txt", "195.0877 15000\n196.0910 1300\n217.0700 900\n")], () => {
    expect output("--peaks isotopes.txt", "caffeine\n").ends_with("""
      4 hits within 5 ppm in isotopes.txt
      ion         formula              m/z   observed    ppm  intensity  13C
      [M+H]+      C8H11N4O2      195.08765  195.08770  +0.25      15000  yes
      [M+Na]+     C8H10N4NaO2    217.06960  217.07000  +1.86        900  no
      [2M+2H]2+   C16H22N8O4     195.08765  195.08770  +0.25      15000  no
      [2M+2Na]2+  C16H20N8Na2O4  217.06960  217.07000  +1.86        900  no

      """)
  })
}

test "new peaks or a new tolerance show the hits again" with scenarios {
  with_files([run_1_txt], () => {
    expect output("", "caffeine\n:load run 1.txt\n").ends_with(caffeine_hits)
    expect output("--peaks 'run 1.txt'", "caffeine\n:ppm 7.8\n").contains("389.16500  -7.78")
    expect output("--peaks 'run 1.txt'", "caffeine\n:ppm 0.24\n")
      .ends_with("\n0 hits within 0.24 ppm in run 1.txt\n")
  })
}

test "a peak list that can't be read leaves the old one loaded" with scenarios {
  with_files([run_1_txt, ("bad.txt", "100\nabc\n")], () => {
    finished =
      run_command("--peaks 'run 1.txt'", input: "caffeine\n:load bad.txt\n:load none.txt\n:hits\n")
    expect finished.stderr == """
      adducts: bad.txt: line 2: "abc" isn't an m/z
      adducts: none.txt: no such file or folder

      """
    expect finished.stdout.ends_with("charges up to 2\n" + caffeine_hits)
    expect run_command("--peaks bad.txt").exit_code == 2
  })
}

test "there are no hits without a peak list" with scenarios {
  with_files([run_1_txt], () => {
    expect refusal("caffeine\n:load run 1.txt\n:unload\n:hits\n")
      == "adducts: no peak list is loaded\n"
    expect refusal(":unload\n") == "adducts: no peak list is loaded\n"
  })
}

// The table that :annotate shows.
import server/scenarios { CommandResult, run_command }
import ../main { File, caffeine_csv, gases_csv, output, with_files }

test "a run is annotated from the whole catalog, with no pick" with scenarios {
  mixture = """
    # run 7
    mz,intensity
    217.0700,900
    195.0877,15000
    
    196.0910,1300
    412.7300,80
    523.7746,5200
    524.2762,2800

    """
  with_files([("mixture.csv", mixture)], () => {
    expect output("--peaks mixture.csv", ":annotate\n") == """
      Loaded 6 peaks from mixture.csv.
      line   observed  intensity  compound        ion            formula         expected    ppm  13C
         4  195.08770      15000  Caffeine        [M+H]+         C8H11N4O2      195.08765  +0.25  yes
         4  195.08770      15000  Cortisol        [M+2Na-H2O]2+  C21H28Na2O4    195.08860  -4.62  no
         4  195.08770      15000  Caffeine        [2M+2H]2+      C16H22N8O4     195.08765  +0.25  no
         6  196.09100       1300  Caffeine        [M+H]+         C8H11N4O2      196.09101  -0.03  M+1
         6  196.09100       1300  Tryptophan      [2M+2H-H2O]2+  C22H24N4O3     196.09187  -4.45  no
         3  217.07000        900  Caffeine        [M+Na]+        C8H10N4NaO2    217.06960  +1.86  no
         3  217.07000        900  Caffeine        [2M+2Na]2+     C16H20N8Na2O4  217.06960  +1.86  no
         8  523.77460       5200  Angiotensin II  [M+2H]2+       C50H73N13O12   523.77453  +0.13  yes
         9  524.27620       2800  Angiotensin II  [M+2H]2+       C50H73N13O12   524.27621  -0.02  M+1
      5 of 6 peaks explained within 5 ppm in mixture.csv, 4 with 13C

      """
  })
}

test "isomers and repeated peaks each get their rows" with scenarios {
  isomers = """
    name,formula
    Creatine,C4H9N3O2
    Creatinine,C4H7N3O
    Leucine,C6H13NO2
    Isoleucine,C6H13NO2
    Lactic acid,C3H6O3
    Glucose,C6H12O6

    """
  repeats = "203.0526 700\n132.1019 50\n114.0662 400\n132.1019 60\n203.5543 45\n"
  with_files([("isomers.csv", isomers), ("repeats.txt", repeats)], () => {
    expect output("--catalog isomers.csv --peaks repeats.txt", ":annotate\n") == """
      Loaded 5 peaks from repeats.txt.
      line   observed  intensity  compound     ion         formula        expected    ppm  13C
         3  114.06620        400  Creatinine   [M+H]+      C4H8N3O       114.06619  +0.10  no
         3  114.06620        400  Creatine     [M+H-H2O]+  C4H8N3O       114.06619  +0.10  no
         3  114.06620        400  Creatinine   [2M+2H]2+   C8H16N6O2     114.06619  +0.10  no
         2  132.10190         50  Leucine      [M+H]+      C6H14NO2      132.10191  -0.04  no
         2  132.10190         50  Isoleucine   [M+H]+      C6H14NO2      132.10191  -0.04  no
         2  132.10190         50  Leucine      [2M+2H]2+   C12H28N2O4    132.10191  -0.04  no
         2  132.10190         50  Isoleucine   [2M+2H]2+   C12H28N2O4    132.10191  -0.04  no
         4  132.10190         60  Leucine      [M+H]+      C6H14NO2      132.10191  -0.04  no
         4  132.10190         60  Isoleucine   [M+H]+      C6H14NO2      132.10191  -0.04  no
         4  132.10190         60  Leucine      [2M+2H]2+   C12H28N2O4    132.10191  -0.04  no
         4  132.10190         60  Isoleucine   [2M+2H]2+   C12H28N2O4    132.10191  -0.04  no
         1  203.05260        700  Glucose      [2M+2Na]2+  C12H24Na2O12  203.05261  -0.04  yes
         1  203.05260        700  Glucose      [M+Na]+     C6H12NaO6     203.05261  -0.04  no
         1  203.05260        700  Lactic acid  [2M+Na]+    C6H12NaO6     203.05261  -0.04  no
         5  203.55430         45  Glucose      [2M+2Na]2+  C12H24Na2O12  203.55429  +0.07  M+1
      5 of 5 peaks explained within 5 ppm in repeats.txt, 2 with 13C

      """
  })
}

test "an annotation follows the mode and the charge, and counts an adduct's carbon" with scenarios {
  acid = "name,formula\nPhosphoric acid,H3PO4\n"
  anions = "96.9696\n97.9730\n142.9751\n143.979173153\n156.9908\n157.994893296\n"
  with_files([("acid.csv", acid), ("anions.txt", anions)], () => {
    expect output("--catalog acid.csv --peaks anions.txt --mode negative --charge 1", ":annotate\n")
      == """
        Loaded 6 peaks from anions.txt.
        line   observed  intensity  compound         ion          formula   expected    ppm  13C
           1   96.96960             Phosphoric acid  [M-H]-       H2O4P     96.96962  -0.20  n/a
           3  142.97510             Phosphoric acid  [M+HCOO]-    CH4O6P   142.97510  +0.01  yes
           4  143.97917             Phosphoric acid  [M+HCOO]-    CH4O6P   143.97845  +5.00  M+1
           5  156.99080             Phosphoric acid  [M+CH3COO]-  C2H6O6P  156.99075  +0.33  no
        4 of 6 peaks explained within 5 ppm in anions.txt, 2 with 13C

        """
  })
}

test "one peak is never both an ion and its M+1" with scenarios {
  files: List<File> = [
    caffeine_csv,
    ("once.txt", "195.5890 10\n"),
    ("twice.txt", "195.5890 10\n195.5890 10\n"),
    ("heavy.txt", "196.0910 1300\n"),
  ]
  with_files(files, () => {
    expect output(
      "--catalog caffeine.csv --charge 1 --ppm 3000",
      ":load once.txt\n:annotate\n:load twice.txt\n:annotate\n:load heavy.txt\n:annotate\n",
    ) == """
      Loaded 1 peak from once.txt.
      line   observed  intensity  compound  ion     formula     expected       ppm  13C
         1  195.58900         10  Caffeine  [M+H]+  C8H11N4O2  195.08765  +2569.86  no
      1 of 1 peak explained within 3000 ppm in once.txt, 0 with 13C
      Loaded 2 peaks from twice.txt.
      line   observed  intensity  compound  ion     formula     expected       ppm  13C
         1  195.58900         10  Caffeine  [M+H]+  C8H11N4O2  196.09101  -2560.07  M+1
         1  195.58900         10  Caffeine  [M+H]+  C8H11N4O2  195.08765  +2569.86  yes
         2  195.58900         10  Caffeine  [M+H]+  C8H11N4O2  196.09101  -2560.07  M+1
         2  195.58900         10  Caffeine  [M+H]+  C8H11N4O2  195.08765  +2569.86  yes
      2 of 2 peaks explained within 3000 ppm in twice.txt, 2 with 13C
      Loaded 1 peak from heavy.txt.
      0 of 1 peak explained within 3000 ppm in heavy.txt, 0 with 13C

      """
  })
}

test "annotating needs a peak list, and keeps the pick and the offered list" with scenarios {
  with_files([gases_csv, ("air.txt", "29.0134 5\n40.9697 8\n")], () => {
    options = "--catalog gases.csv --charge 1"
    up_to_load = output(options, "argon\nnitro\n:load air.txt\n")
    expect up_to_load.ends_with("40.96970  +0.99          8  n/a\n")
    annotation = """
      line  observed  intensity  compound    ion     formula  expected    ppm  13C
         1  29.01340          5  Dinitrogen  [M+H]+  HN2      29.01342  -0.84  n/a
         2  40.96970          8  Argon       [M+H]+  ArH      40.96966  +0.99  n/a
      2 of 2 peaks explained within 5 ppm in air.txt, 0 with 13C

      """
    afterward = output(options, "argon\nnitro\n:load air.txt\n:hits\n1\n").trim_prefix(up_to_load)
    expect run_command(
      options,
      input: ":annotate\nargon\nnitro\n:load air.txt\n:annotate\n:hits\n1\n",
    )
      == CommandResult {
        exit_code: 1,
        stdout: up_to_load + annotation + afterward,
        stderr: "adducts: no peak list is loaded\n",
      }
  })
}

// Starting with --catalog. src/catalog_file.tests tries many more files, without the shell.
import server/scenarios { CommandResult, run_command }
import ../main { output, with_files }

test "a bad catalog or option stops the shell from starting" with scenarios {
  with_files([("bad.csv", "name,formula\nA,Xx\nB,C0\n")], () => {
    expect run_command("--catalog bad.csv") == CommandResult {
      exit_code: 2,
      stderr: "adducts: bad.csv: line 2: Xx isn't in the table of elements\n"
        + "adducts: bad.csv: line 3: 0 isn't a valid count\n",
    }

    expect run_command("--catalog none.csv")
      == CommandResult { exit_code: 2, stderr: "adducts: none.csv: no such file or folder\n" }
    expect run_command("--charge 0").exit_code == 2
  })
}

test "each bad row of a catalog has its own message" with scenarios {
  faults = "name,formula\nA,C2Xx\nWater,H2O\n ,H2O\nB,C02\nC,C5000000H5000001\n"
  with_files([("faults.csv", faults)], () => {
    expect run_command("--catalog faults.csv", input: "water\n") == CommandResult {
      exit_code: 2,
      stderr: """
        adducts: faults.csv: line 2: Xx isn't in the table of elements
        adducts: faults.csv: line 4: the name is blank
        adducts: faults.csv: line 5: 02 isn't a valid count
        adducts: faults.csv: line 6: the formula has more than 10,000,000 atoms

        """,
    }
  })
}

test "a name with a line break, which Tab would enter as two commands, is refused" with scenarios {
  with_files([("wrapped.csv", "name,formula\n\"Glucose\n6-phosphate\",C6H13O9P\n")], () => {
    expect run_command("--catalog wrapped.csv") == CommandResult {
      exit_code: 2,
      stderr: "adducts: wrapped.csv: line 2: the name has a line break\n",
    }
  })
}

test "NaN in place of a formula stops the shell from starting" with scenarios {
  nan = "name,formula\nGlucose,C6H12O6\nCaffeine,NaN\n"
  alike = "name,formula\nX1,NaN3\nX2,ND3\nX3,NO\nX4,Na\n"
  with_files([("nan.csv", nan), ("alike.csv", alike)], () => {
    expect run_command("--catalog nan.csv", input: "caffeine\n") == CommandResult {
      exit_code: 2,
      stderr: "adducts: nan.csv: line 3: NaN looks like a missing formula\n",
    }

    expect output("--catalog alike.csv", "x\n")
      == "1  X1  NaN3\n2  X2  ND3\n3  X3  NO\n4  X4  Na\nType a number to pick one.\n"
  })
}

test "stray quotes stop the shell from starting, and honest ones don't" with scenarios {
  ditto = "name,source,formula\nCholine,\",C5H14NO+\nCaffeine,\",C8H10N4O2\n"
  notes = """
    name,formula,note
    Caffeine,C8H10N4O2,"from tea,
    and coffee"
    Urea,CH4N2O,"one, two, three"

    """
  with_files([("ditto.csv", ditto), ("notes.csv", notes)], () => {
    expect run_command("--catalog ditto.csv", input: "choline\n") == CommandResult {
      exit_code: 2,
      stderr: "adducts: ditto.csv: line 2: "
        + "a quote takes in the next rows: remove it, or keep the cell on one line\n",
    }

    expect output("--catalog notes.csv", "caff\nure\n") == """
      1  Caffeine  C8H10N4O2
      Type a number to pick one.
      1  Urea  CH4N2O
      Type a number to pick one.

      """
  })
}

test "a header that takes in every row stops the shell from starting" with scenarios {
  with_files([("joined.csv", "\nname,formula,\"note\nWater,H2O,wet\nArgon\",Ar,dry\n")], () => {
    expect run_command("--catalog joined.csv", input: ":help\n") == CommandResult {
      exit_code: 2,
      stderr: "adducts: joined.csv: line 2: "
        + "a quote takes in the next rows: remove it, or keep the cell on one line\n",
    }
  })
}

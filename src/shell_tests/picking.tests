// Finding a compound by its name, and picking it by its number.
import server/scenarios { CommandResult, run_command }
import ../catalog_file
import ../main {
  gases_csv, output, refusal, reply_to, shell_with, small_csv, tab_offers, with_files,
}

test "several matches are offered, and a number picks one" with scenarios {
  with_files([], () => {
    expect output("", "caff\n") == """
      1  Caffeine      C8H10N4O2
      2  Caffeine-d9   C8HD9N4O2
      3  Caffeic acid  C9H8O4
      Type a number to pick one.

      """
    both = output("", "caff\n3\n1\n")
    expect both.contains("Caffeic acid: C9H8O4, 180.04226 Da\n")
    expect both.contains("Caffeine: C8H10N4O2, 194.08038 Da\n")
    expect output("", "acid\n").contains("or more of the name to see the other")
  })
}

test "a whole name is picked at once, unless two compounds have it" with scenarios {
  with_files([small_csv], () => {
    expect output("", "caffeine\n").starts_with("Caffeine: ")
    expect output("--catalog small.csv", "twin\n")
      == "1  Twin  H2\n2  Twin  He\nType a number to pick one.\n"
  })
}

test "a name that only has the typed letters in order is offered, and not picked" with scenarios {
  with_files([], () => {
    offer = "1  Cysteine  C3H7NO2S\nType a number to pick one.\n"
    expect output("", "cystine\n") == offer
    expect output("", "cystine\n1\n") == offer + output("", "cysteine\n")
  })
}

test "part of a name is offered, and not picked, even if it's the only match" with scenarios {
  with_files([], () => {
    expect run_command("", input: "angiotensin i\n:ions\n") == CommandResult {
      exit_code: 1,
      stdout: "1  Angiotensin II  C50H71N13O12\nType a number to pick one.\n",
      stderr: "adducts: pick a compound first, by typing part of its name\n",
    }
  })
}

test "the earlier pick stays until another is chosen" with scenarios {
  with_files([gases_csv], () => {
    options = "--catalog gases.csv --charge 1"
    (argon, dinitrogen) = (output(options, "argon\n"), output(options, "dinitrogen\n"))
    expect argon.starts_with("Argon: Ar, 39.96238 Da\n")
    expect dinitrogen.starts_with("Dinitrogen: N2, 28.00615 Da\n")
    expect output(options, "ARGON\nnitrogen\n:ions\n1\n")
      == argon + "1  Dinitrogen  N2\nType a number to pick one.\n" + argon + dinitrogen
  })
}

test "a name can't send escape codes to the terminal" with scenarios {
  with_files([small_csv], () => {
    shown = output("--catalog small.csv", "odd\n1\n")
    expect shown.contains(": Xe, ") and not shown.contains("\u{1b}")
  })
}

test "a number only picks from the latest search" with scenarios {
  with_files([], () => {
    expect refusal("caff\n0\n") == "adducts: there's no choice 0 to pick\n"
    expect refusal("caff\n4\n") == "adducts: there's no choice 4 to pick\n"
    expect refusal("caff\nglucose\n1\n") == "adducts: there's no choice 1 to pick\n"
  })
}

// Returns the reply without the tables of ions.
fn without_ions(reply: Str) -> List<Str> {
  reply.lines().filter(line => not line.starts_with("[") and not line.contains("ion"))
}

test "rows that share a name, apart from case, can each be picked in turn" with scenarios {
  carriers =
    "\u{feff}id\tFormula\tName\r\n1\tHe\tCarrier\r\n2\tNe\tCarrier gas\r\n" + "3\tD2\tcarrier\r\n"
  with_files([("carriers.tsv", carriers)], () => {
    finished = run_command("--catalog carriers.tsv --charge 1", input: "CARRIER\n2\n1\n3\n")
    expect finished.exit_code == 1 and finished.stderr == "adducts: there's no choice 3 to pick\n"
    expect without_ions(finished.stdout) == [
      "1  Carrier  He",
      "2  carrier  D2",
      "Type a number to pick one.",
      "carrier: D2, 4.02820 Da",
      "Carrier: He, 4.00260 Da",
    ]
  })
}

// Returns a catalog in which the nth compound called Unknown has n carbons.
fn unknowns(count: Size) -> Text {
  "name,formula\nCPD-1005,H2O\n" + List.filled_by(count, at => "Unknown,C{at + 1}H4\n").join("")
}

test "the hundredth choice can be picked" with scenarios {
  with_files([("hundred.csv", unknowns(100))], () => {
    expect output("--catalog hundred.csv --charge 1", "unknown\n100\n").lines()[101]
      == "Unknown: C100H4, 1204.03130 Da"
  })
}

test "a longer number that isn't on offer is part of a name" with scenarios {
  with_files([("ten.csv", unknowns(10))], () => {
    expect output("--catalog ten.csv", "unknown\n{each("100", "005")}\n").lines()[11..]
      == ["1  CPD-1005  H2O", "Type a number to pick one."]
  })
}

test "each number that's offered picks the compound beside it" {
  var shell = shell_with(unknowns(each(2, 10, 11, 99, 1001)))
  offered = reply_to(edit shell, each("unkn", "unknown"))
  for row in offered.lines().filter(line => not line.starts_with("Type")) {
    [number, name, formula] = row.words().list() else panic("a row has three cells")
    expect reply_to(edit shell, number).cut(',').0 == "{name}: {formula}"
  }
}

test "a compound that's called by a short number can be picked" with scenarios {
  with_files([("series.csv", "name,formula\n7,H2O\n17,CO2\n")], () => {
    expect output("--catalog series.csv", "7\n").starts_with("7: H2O, ")
  })
}

test "a number is only part of a name if it has more than two digits" with scenarios {
  with_files([("codes.csv", "name,formula\n7,He\nCPD-4217,Ne\n")], () => {
    finished = run_command("--catalog codes.csv --charge 1", input: "7\n42\n4217\n1\n")
    expect finished.exit_code == 1 and finished.stderr == "adducts: there's no choice 42 to pick\n"
    expect without_ions(finished.stdout) == [
      "7: He, 4.00260 Da",
      "1  CPD-4217  Ne",
      "Type a number to pick one.",
      "CPD-4217: Ne, 19.99244 Da",
    ]
  })
}

// Returns the rows of a catalog of fillers, which have no d in their names.
fn fillers(count: Size) -> List<Text> { List.filled_by(count, at => "X{at + 1},CH4\n") }

test "a match is offered from the end of a long catalog" with scenarios {
  with_files([("long.csv", "name,formula\n{fillers(300).join("")}Dioxygen,O2\n")], () => {
    expect output("--catalog long.csv", "diox\n") == "1  Dioxygen  O2\nType a number to pick one.\n"
  })
}

test "the count of matches that aren't offered has commas" with scenarios {
  with_files([("fillers.csv", "name,formula\n{fillers(1010).join("")}")], () => {
    expect output("--catalog fillers.csv", "x\n")
      .ends_with("\nType a number to pick one, or more of the name to see the other 1,000.\n")
  })
}

test "every match is offered, up to ten, wherever it is in the catalog" (places: [u16; 12]) {
  // These names match equally well, so they keep the catalog's order.
  var rows = fillers(each(0, 2000))
  for at, place in places[..each(1, 10, 12)] {
    rows.insert(rows.size - Int(place) % (rows.size + 1), "Dioxin {10 + at},C{10 + at}H4\n")
  }

  matching = rows.filter(row => row.starts_with("Dioxin"))
  var shell = shell_with("name,formula\n{rows.join("")}")
  expect tab_offers(shell, "diox") == matching.map(row => Text(row.cut(',').0))

  var expected = List<Text>()
  for at, row in matching.first_items(10) {
    expected.push("{at + 1} {row.trim().replace(",", " ")}")
  }

  expected.push(
    if matching.size > 10 {
      "Type a number to pick one, or more of the name to see the other {matching.size - 10}."
    } else {
      "Type a number to pick one."
    }
  )

  offer = reply_to(edit shell, each("diox", "DXN"))
  expect offer.lines().map(line => line.words().list().join(" ")) == expected
  (last_name, _) = matching[matching.size - 1].cut(',')
  expect reply_to(edit shell, last_name).starts_with("{last_name}: ")
}

table NamePiece | text: Str {
  zero          | "0"
  seven         | "7"
  letter        | "a"
  capital       | "A"
  greek         | "Σ"
  space         | " "
  colon         | ":"
  comma         | ","
  tab           | "\t"
  lf            | "\n"
  cr            | "\r"
}

type Name = List<NamePiece> where 1 <= it.size <= 3
type Names = List<Name> where 1 <= it.size <= 3

test "each name that Tab offers picks or offers its compound" (names: Names) {
  var text = "name,formula\n"
  for at, name in names {
    text.add("\"{name.map(piece => piece.text).join("")}\",C{at + 2}H4\n")
  }

  _ = catalog_file.parse(text) catch _ { return }
  for at, name in tab_offers(shell_with(text), "") {
    if name.starts_with(":") { continue }  // That's a command.

    // The editor runs each line of what's entered.
    var shell = shell_with(text)
    reply = reply_to(edit shell, name.lines()[0])
    expect reply.contains(": C{at + 2}H4, ") or reply.contains("  C{at + 2}H4\n")
  }
}

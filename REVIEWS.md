# Reviews

## 2027-01-07, at 8350e7f

### What was tried
All of it was on the built program.

- 300 random runs against a separate model in exact fractions, with both modes, charges up to 3,
  floors, and peaks at the tolerance and a billionth to either side. The saved rows and the counts
  agreed.
- 30 odd ways to write an intensity and a floor, such as `-0`, `5.` and `1e-9999999999999999999999`.
- About 70 odd peak lists and catalogs: comments that look like headers or rows, quotes, other
  separators, names that aren't ASCII, and files that are joined, cut short, linked or replaced.
- `:save` onto files, links and folders, and from 20 shells at once. Tab, history and pasting at a
  terminal.
- The heaviest compound at charge 100, a million peaks, and 220,000 compounds. Nothing panicked or
  took over 20 s.

### Bug
**1. Some headers that start with `#` and have the m/z second aren't refused, and the first column is
loaded as the m/z.**

    printf '# "rt","mz"\n3.2,195.0877\n' > run.txt
    echo caffeine | tmp/main --peaks run.txt

- **The right answer** is to refuse the file and exit with 2, as for `# rt,mz` and `#"rt","mz"`.
  README.md says that a file is refused if its only header starts with `#` and has the m/z second.
  Rule 6 of NOTES.md says that no peak within the tolerance is missed, and 195.0877 is caffeine's
  [M+H]+, at +0.25 ppm.
- **The program** says `Loaded 1 peak` and `0 hits within 5 ppm`, and exits with 0. It has taken 3.2
  for the m/z, with no warning.

These files do the same, as `printf` writes them:

    # "rt"\t"mz"\n3.2\t195.0877\n
    #\trt\tmz\n3.2\t195.0877\n
    # rt\tmz\t\n3.2\t195.0877\n
    # RT (min)  m/z\n3.2  195.0877\n

### For the owner to decide
Each of these follows a written rule or a known gap, but could hurt a user. The worst is first.

1. **Should a saved file mark the peaks under the floor, or leave them out?** With `195.0877 15000`
   and `217.0700 900` under `--floor 1000`, `:save` writes `2,217.07000,900,,,,,,`. That's caffeine's
   [M+Na]+, but it reads as a peak that nothing in the catalog explains, and the file doesn't give the
   floor. This is the open question in NOTES.md.
2. **Should a comment that names the second column stop it from being an intensity?** With `# mz,rt`
   over `195.0877,3.2`, the retention time is the intensity. So `--floor 1000` ignores every peak, and
   only the count of ignored peaks shows it.
3. **Should a floor warn when a list has no intensities?** Under `mz,into` or `m/z<TAB>Intens.`, the
   second column isn't read, so a peak of 5 is still a hit under `--floor 1000`. The reply says
   `ignoring 0 peaks`. And of two columns called `intensity`, the first is used with no warning,
   though two called `mz` are refused.
4. **Should a catalog's cells be allowed to span lines at all?** Ditto marks still join two rows if the
   first leaves off its last cell. Under `name,source,formula,note`, the rows `Glucose,",C6H12O6` and
   `Caffeine,",C8H10N4O2,x` load as one. Glucose gets caffeine's formula, and Caffeine is gone. The
   cell has fewer separators than a row, which README.md allows, but rule 6 is broken.
5. **Should a thousands separator be refused?** After `195.0877,15000`, the line `1,046.5418` loads as
   m/z 1. So does `1 046.5418` after `195.0877 15000`. README.md warns only of `1.046,5418`.
6. **Should a row whose label starts with `# ` be skipped?** Under `id,mz`, the row `# 1,195.0877` is
   a comment, so its hit is missed with no warning.
7. **Should a name that a spreadsheet would run be marked or refused?** A compound called `=1+1` is
   saved just so. That matters if the catalog comes from someone else.
8. **Is the memory for a large catalog acceptable?** 220,000 compounds against 20,000 peaks, with the
   default settings, took 3.2 GB and 20 s to annotate.

The masses and the built-in formulas still haven't been checked against an outside source, since this
review had none either.

## 2027-01-07, second review, at e719812

The code is the same as in the review above, so its bug and its questions still stand.

### What was tried
All of it was on the built program.

- About 25 peak lists laid out as other programs might write them, with spaces or units in the
  columns' names, row numbers, titles, semicolons or other encodings.
- 4,000 valid CSV and TSV catalogs from Python's `csv` writer, with commas, semicolons, bars and quotes
  in their cells. In each, the name that was typed gave just its own rows' formulas. About 20 more
  were written by hand, with repeated columns, blank rows and placeholders.
- About 60 searches, with Greek, Cyrillic and East Asian names, lipid shorthand and punctuation.
- Odd options, settings and paths, closed or full standard streams, and the shell's own output and
  saved file fed back to it.
- At a terminal, Tab on the middle of a name, typing ahead of a long `:annotate`, and Ctrl-C. A
  Ctrl-C signal in the middle of `:save` left the whole file and nothing else.
- 200,000 peaks at only four m/z values, which were all saved in order, and lists with 1,000 columns
  or a million comments. Each took under a second. Nothing panicked.

### Bugs
**1. In a peak list that's separated by spaces, a column's name that has a space can make another
column load as the m/z or the intensity.**

    printf '"RT min" "mz" "area" "sample"\n3.2 195.0877 15000 "QC 1"\n' > run.txt
    echo caffeine | tmp/main --peaks run.txt

- **The right answer** is caffeine's two hits at 195.0877, or else a refusal. The file has four
  columns in both lines, and its header calls the second one `mz`, as README.md asks. Rule 6 of
  NOTES.md says that no peak within the tolerance is missed. The same file gives both hits with commas
  between its cells, or with `"RT"` and `"QC1"`. With `"RT min"` and `"QC1"`, it's refused.
- **The program** says `Loaded 1 peak` and `0 hits within 5 ppm`, and exits with 0. It has taken the
  area for the m/z, with no warning, and `:save` writes `2,15000.00000,,,,,,,`.

It takes a file in which every row has as many words as the header. These go wrong too, as `printf`
writes them. The first loads 15000 as the m/z, and the second, a table with row numbers, loads 1.

    RT (min)  m/z       Area   Acquired\n3.2       195.0877  15000  2027-01-07 14:30\n
            mz intensity RT (min)\n1 195.0877     15000      3.2\n

This one loads 48 as the intensity, so `--floor 1000` ignores a peak of 15000:

    "mz" "RT min" "intensity" "SN" "sample"\n195.0877 3.2 15000 48 "QC 1"\n

**2. The count of matches that aren't offered has no commas.** This is only cosmetic.

    (echo name,formula; seq -f 'Compound %g,CH4' 20000) > many.csv
    echo comp | tmp/main --catalog many.csv

- **The right answer** ends `to see the other 19,990.`, since NOTES.md says that counts in replies
  have commas.
- **The program** says `to see the other 19990.` test/run.sh expects that form too.

### For the owner to decide
Each of these follows a written rule, or has none, but could hurt a user. The worst is first.

1. **Should a piped script go on to `:save` after a refused `:load`?** Pipe in `:load a.txt`,
   `:save a.csv`, `:load b.txt` and `:save b.csv`, where b.txt has a bad row. The load's error is
   printed and the exit code is 1, but b.csv is written with a.txt's peaks, and nothing in it says so.
   Running the script again with b.txt mended can't replace it.
2. **Should decimal commas be refused under a header that has a unit?** `m/z, Da` over `195,0877` loads
   as m/z 195. So does `m/z, Da;Intensity` over `195,0877;15000`. README.md asks for decimal points,
   but only a list with no header is checked for commas.
3. **Should `NaN`, `ND` or `UNK` pass for a formula?** They often mark a missing value, but each spells
   elements. With the row `Caffeine,NaN`, the catalog loads, and `:annotate` misses caffeine's peaks
   with no warning. `NA` is refused.
4. **Should a TSV catalog allow a quote within a name?** One row such as
   `Vitexin 2"-O-rhamnoside<TAB>C27H30O14` stops the shell from starting, with `an unquoted cell
   contains a quote`. TSV is often written with no quoting, and README.md doesn't say how to mend it.
5. **Should Ctrl-C during `:annotate` end the shell?** At the prompt it drops the line, but during the
   work it ends the program, and the settings and history are lost. The wait can be long: 50,000
   compounds against three peaks took 2 s at charge 2, and 38 s at charge 10.

This review had no outside source for the masses either.

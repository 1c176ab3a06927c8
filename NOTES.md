# Notes

## Open questions about the spec
- Should a mistyped command, such as `:laod b.txt`, stop a script's next `:save` too? Only a refused
  `:load` does, so that `:save` writes the earlier peaks, though the exit code is 1.

## Rules that must always hold
1. A formula is accepted only if every element is in the table and every count is a positive
   integer.
2. A formula that's written back has the same elements and counts.
3. I'm never shown an ion that would have a negative count of any element.
4. Each m/z is one electron lighter for each positive charge, and one heavier for each negative one.
5. A peak is a hit only when its error is within my tolerance.
6. No peak within my tolerance is missed unless it's under my floor, and no row of my files is
   silently dropped.
7. A compound is picked only when I type its whole name, or its number in the list that I was
   offered.
8. Apart from its `M+1` rows, the annotation has exactly the hits that picking each compound in turn
   would give, and the saved file has every loaded peak.
9. I'm never shown `yes` or `M+1` unless two different peaks are within my tolerance, one of the ion
   and one of its M+1.
10. Saving never changes a file that already exists.
11. A peak under my floor is never a hit, or evidence for one.
12. Lowering the floor or turning it off brings peaks back without another load. With it off, every
    answer is as if there had never been one.
13. A script never saves earlier peaks in place of a list that was refused.

## Other rules
- A count can't have a leading zero, since C02 is likely a mistyped CO2.
- A compound has at most 10,000,000 atoms, so that its trimer's mass fits in the numbers used.
- The highest charge is at most 100, since the number of ions grows as its square.
- The tolerance is from 0.01 to 1,000,000 ppm, with at most two decimals.
- An error is (observed − expected) / expected. A peak exactly at the tolerance is a hit. That's
  decided with each m/z at nine places, and not with the five that are shown.
- An intensity is compared with the floor by its exact decimal value, so 999.99999999999999999 is
  under 1000. A negative intensity is under any floor, and `-0` is 0, as an intensity or a floor.
- A floor that's too large to be an intensity, such as `1e999`, is refused. `off` is in lowercase.
- A loss may use an adduct's atoms. An ion with no atoms at all isn't listed.
- An ammonium adduct never loses ammonia, since that's the same ion as a protonated one.
- Every pair of an ion and a peak that match is a hit, so one peak may have several explanations.
- The hit table and the annotation have no limit, since a limit would hide hits. A row takes about
  420 bytes of memory in the hit table, and about 1 KB in the annotation.
- A search offers every compound that matches, up to the best ten, wherever it is in the catalog.
  A whole name that several rows share offers all of those rows, and no others.
- A number in the latest search's list picks from it. Any other is searched for if it's a whole name
  or has more than two digits, and is otherwise refused.
- A name can't have a line break. One that starts with a colon is found by the rest of it.
- A new setting or peak list shows the picked compound's affected tables again.
- A file with a bad row is refused whole, and the peaks that were loaded before stay loaded.
- A peak list's lines may end in LF, CR LF or a bare CR. A catalog's can't end in a bare CR.
- A file whose rows are split by any other line break, such as a form feed or U+2028, is refused.
- A quoted cell in a catalog spans lines if it has any kind of line break, even a bare CR.
- A catalog whose header spans lines is refused if no row follows, since a stray quote in the header
  may have taken in all the rows.
- A quoted cell in a peak list may not span lines.
- A header's name only counts as quoted if it's in double quotes that are closed, as in CSV.
- A list that may have decimal commas, or a header in a comment, is refused at its first peak's line.
- `:load` and `:save` take the rest of the line as the path, with no quotes and no `~`.
- A line whose first word is `:load` counts as a refused `:load` even if a tab follows that word, and
  the reply is that there's no such command.
- The history isn't saved, so it lasts for one session.
- An M+1's m/z is rounded once, to nine places, after dividing by the charge.
- Two lines with the same m/z are two peaks, so at a wide tolerance each can be the other's M+1.
- A peak's line counts blank lines, comments and the header, and a CR LF ends one line.
- `:annotate` and `:save` leave the pick and the offered list as they are.
- Only H2O, NH3 or CO2 is a loss when a peak's rows are ordered. The proton of [M-H]- isn't one.
- Counts in replies have commas, as in `20,000 peaks`. Line numbers don't.
- A saved file is UTF-8 with no byte-order mark, and its lines end in LF.
- A folder or a link at `:save`'s FILE counts as existing, even if the link leads nowhere.
- If the disk fails only once the whole saved file has its name, the line is refused but the file
  stays. Removing it could remove a file that another program has just put there.

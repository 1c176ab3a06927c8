# Notes

## Rules that must always hold
1. A formula is accepted only if every element is in the table and every count is a positive
   integer.
2. A formula that's written back has the same elements and counts.
3. I'm never shown an ion that would have a negative count of any element.
4. Each m/z is one electron lighter for each positive charge, and one heavier for each negative one.
5. A peak is a hit only when its error is within my tolerance.
6. No peak within my tolerance is missed unless it's under my floor, and no row of my files is
   silently dropped.
7. A compound is picked only when I type its whole name, or its number in the list that I was
   offered.
8. Apart from its `M+1` rows, the annotation has exactly the hits that picking each compound in turn
   would give, and the saved file has every loaded peak.
9. I'm never shown `yes` or `M+1` unless two different peaks are within my tolerance, one of the ion
   and one of its M+1.
10. Saving never changes a file that already exists.
11. A peak under my floor is never a hit, or evidence for one.
12. Lowering the floor or turning it off brings peaks back without another load. With it off, every
    answer is as if there had never been one.
13. A script never saves earlier peaks in place of a list that was refused.

## Other rules
These are the rules that neither SPEC.md nor README.md gives.

### Formulas and ions
- A count can't have a leading zero, since C02 is likely a mistyped CO2.
- A compound has at most 10,000,000 atoms, so that its trimer's mass fits in the numbers used.
- The highest charge is at most 100, since the number of ions grows as its square.
- A loss may use an adduct's atoms, but an ammonium adduct never loses ammonia, since that's the same
  ion as a protonated one.

### Matching
- The tolerance is from 0.01 to 1,000,000 ppm, with at most two decimals.
- An error is (observed − expected) / expected. A peak exactly at the tolerance is a hit. That's
  decided with each m/z rounded once, to nine places, and not with the five that are shown.
- An intensity is compared with the floor by its exact decimal value, so 999.99999999999999999 is
  under 1000, a negative intensity is under any floor, and `-0` is 0. A floor that's too large to be
  an intensity, such as `1e999`, is refused, and so is `OFF`.
- The hit table and the annotation have no limit, since a limit would hide hits. A row takes about
  420 bytes of memory in the hit table, and about 1 KB in the annotation.
- Only H2O, NH3 or CO2 is a loss when a peak's rows are ordered. The proton of [M-H]- isn't one.

### Commands and replies
- A number in the latest search's list picks from it. Any other is searched for if it's a whole name
  or has more than two digits, and is otherwise refused.
- A name that starts with a colon is found by the rest of it.
- A new charge or mode shows the picked compound's ions again, and not just its hits.
- `:load` and `:save` take the rest of the line as the path, with no quotes and no `~`.
- At a terminal with no cursor control, a refused line makes the exit code 1, as it does in a script.
- Counts in replies have commas, as in `20,000 peaks`. Line numbers don't.

### Reading files
- A file with a bad row is refused whole.
- Lines end in LF or CR LF, or in a peak list, in a bare CR too. A file whose rows are split by any
  other line break, such as a form feed or U+2028, is refused.
- A cell is quoted only if it's in double quotes that are closed, as in CSV. It spans lines if it has
  any kind of line break, even a bare CR. No cell of a peak list may, and a compound's name can't
  have a CR or an LF. A catalog's header may only if a row follows, since a stray quote there may have
  taken in all the rows.
- A line's number counts blank lines, comments and the header, and a CR LF ends one line. A list that
  may have decimal commas, or a header in a comment, is refused at its first peak's line.

### Saving
- A saved file is UTF-8 with no byte-order mark, and its lines end in LF.
- A folder or a link at `:save`'s FILE counts as existing, even if the link leads nowhere.
- If the disk fails only once the whole saved file has its name, the line is refused but the file
  stays. Removing it could remove a file that another program has just put there.

# Notes

## Open questions about the spec
- SPEC.md names no catalog format, peak format, adducts or defaults. README.md gives the ones chosen.
- Masses are monoisotopic, by each element's most abundant isotope. They were typed in with no
  reference at hand, so someone should compare src/elements.stet with NIST's table.

## Rules that must always hold
1. A formula is accepted only if every element is in the table and every count is a positive
   integer.
2. A formula that's written back has the same elements and counts.
3. I'm never shown an ion that would have a negative count of any element.
4. Each m/z is one electron lighter for each positive charge, and one heavier for each negative one.
5. A peak is a hit only when its error is within my tolerance.
6. No peak within my tolerance is missed, and no row of my files is silently dropped.

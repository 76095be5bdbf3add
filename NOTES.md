# Notes

## Open questions about the spec
- **Do claimed units ever come back?** SPEC.md doesn't say. If they never did, an adviser would fill
  up once and have no use for what it learned. So they count in full until the user releases them.
- **What is "the total promised"?** Here it's the units of the open promises, plus the claimed units
  that haven't been released.
- **Does caution ever wear off?** A risk limit of 1% expects some overflows, so caution that only
  grew would end all overcommitment in time. Here it wears off, slowly.

## Rules that must always hold
1. No promise is approved that takes the total promised past my limit.
2. No promise is approved that takes the estimated risk of overflow past my limit.
3. A class without enough history is assumed to claim everything, so I'm never overbooked on a guess.
4. Each promise is settled once. Reporting it again changes nothing.
5. Claimed units are always counted in full, even past capacity.
6. An overflow makes the adviser more cautious, and never bolder.
7. A promise that's within both limits is approved.

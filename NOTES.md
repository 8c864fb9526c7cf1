# Notes

## Open questions
- The spec doesn't say where the mesh's effect comes from. One netful can't tell "few small fish"
  from "small fish slipped through", so the farmer states it, and without that nothing is corrected.
- The spec doesn't put a number on the penalty, on "substantial" shrinking or on market length.
  Each has a default and an option, and the output states the values that were used.

## Rules that must always hold
1. Each bar shows exactly the fish that I measured at that length. None is lost or counted twice.
2. The mesh correction never changes a bar. It's drawn apart from what I measured.
3. A sample gets an extra group only if that improves the fit by more than the stated penalty.
4. A linked group never shrinks by more than the stated allowance, at once or little by little.
5. Each group in a sample belongs to exactly one line of growth.
6. I'm never promised a market date for a group that isn't growing, or one that comes before the
   group was last measured.

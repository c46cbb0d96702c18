# Notes

## Open questions
- **Should an allowance ever move sideways or back up?** SPEC.md only passes it down, so here a question that passes and has no children keeps its allowance. Procedures that recycle it, such as Holm's or the fallback, can't be written.
- **May part of an allowance be left unassigned?** Here it can't. A share is a whole number of parts, and siblings divide all of their parent's allowance in proportion to their parts. To hold some back, lower the starting allowance.

## Rules that must always hold
1. My allowances are exact fractions. No rounding ever decides whether a question passes.
2. The allowances in play never total more than the amount that I started with.
3. A question passes only when its p-value is within the allowance that it holds.
4. A question that doesn't pass hands nothing down, however small the p-values beneath it are.
5. The written procedure is the one that I tried on the screen, and no imagined p-value changes it.
6. Rearranging the tree never loses a question, or gives it another question's p-values.
7. My saved plan is never lost or overwritten without my being told.

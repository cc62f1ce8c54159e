# Notes

## Open questions
- The brief doesn't say what the app reads. The output is JSON of our own design.
- Is "1 cup (120 g) flour" a supplied density? We say yes, for that ingredient alone.
- A step may ask for more than is left. We give it what's left and flag it, so that rule 1 holds.

## Rules that must always hold
1. An ingredient's step amounts and its unused remainder add up exactly to what the list says.
2. Mentioning something that's already in the pan never adds it again.
3. Weight never becomes volume, or volume weight, unless somebody supplied the density.
4. An unclear mention keeps its wording, and is given no amount.
5. No word of the instructions is lost or changed.
6. I'm told of each ingredient that's never used, used twice over or never listed.

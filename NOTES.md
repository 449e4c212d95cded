# Notes

## Open questions
SPEC.md is a short brief, so these were decided without the owner.
- **May a day be played again?** Yes. The cats' tastes are hidden, so a first plan is partly an
  experiment. Fewer tries earn more stars.
- **Does a senior cat turn out a sleeping junior?** No. A nap keeps its seat, which is what makes
  a snack different from a cushion.
- **Does the game end?** Yes, after twelve days, when the cats' real tastes are shown.
- **Should it save?** The brief doesn't ask for files, so it saves only when it's given one.

## Rules that must always hold
1. Every cat is in exactly one place each hour, and no two cats share a spot.
2. A cat can always retreat to the loft, so it's never forced into a spot that it doesn't want.
3. Seniors choose first: no cat loses a spot that it prefers to a junior who's awake.
4. The cats' tastes stay the same from day to day, and nothing is left to chance once the café opens.
5. Every day's requests can be met with the supplies provided.
6. The notebook never lies: the cats' real tastes explain everything that's written in it.

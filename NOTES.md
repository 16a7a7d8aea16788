# Notes

## Open questions about the spec
- **How often is "one chance"?** Here it's once for each ceremony on each visit. It could also mean
  once a visit, or once ever.
- **Can the player teach any procedure at all?** The game has to know whether a custom works, so
  lessons start from the crafts that it knows. The reasons, and any extra steps, can be in the
  player's own words, which the game repeats but doesn't interpret.
- **Does the game end, and is it saved?** The spec speaks of neither. It goes on until the player
  quits, and writes no files.

## Rules that must always hold
1. Every step in a ceremony descends from a step that I taught, or from an event in the village's
   chronicle.
2. Whether a custom works depends on the actions still performed, whatever people believe about them.
3. A step whose benefit the villagers can plainly see is never dropped through forgetfulness.
4. On each visit I get one lesson, and one chance to explain or repair each ceremony. An order that's
   refused uses up neither.
5. Watching and asking never change history: the same seed and the same deeds give the same centuries.

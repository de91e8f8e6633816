# Notes

## Open questions
- **Does a gap between hedges start from any point along a path, or only from a listed one?** For now
  only from a listed one, as a gap between buildings starts from a corner. So the middle of a long
  passage between two straight hedges has no warning.

## Rules that must always hold
1. No air passes through a solid building, however thin it is.
2. Comfort counts leave out the warmup period.
3. Comfort counts use exactly the same number of samples for both layouts.
4. A run that becomes unstable is reported as such, and gives no comfort rating.
5. Every spot that worsens is in the ranking, worst first, and no other spot is.
6. A proposal that changes nothing makes no spot worse, even if it lists the buildings and hedges in
   another order, or draws them the other way around.
7. A spot that the grid has no room to measure is never given a rating, and is never reported as
   indoors.
8. Every outdoor spot within ten cells of a narrow gap, between buildings or between hedges, has a
   warning, and no other spot has.
9. A spot that's called worse is always ranked, and one that's called no worse never is, whatever
   the allowance.
10. Sharing a run changes nothing: each wind has exactly the counts and fields that it would have
    alone.
11. A study of one round doesn't turn its winds, whatever the sector.
12. An allowance of 0 clears nothing.
13. Raising the allowance can only turn unsure into no worse. It changes nothing else in the report,
    and neither the fields nor the time that a study takes.
14. Nothing wholly inside a sealed yard changes the wind outside it.
15. Extra points along a straight wall make no spot worse, and let no air through it.

## Other rules
- A run is unstable once any cell, in either layout, moves faster than 0.4 cells a step, is more
  than 50% from the density of still air, or isn't a number. That includes the warmup.
- One unstable round withholds the whole rating, and nothing more is run. The instability names the
  round, the step within it, the layout, and the first wind listed for that direction, even if that
  wind has 0 hours.
- A wind has fields exactly when its direction has finished every round, even if the study is
  unstable later.
- Directions run in the order first listed, each through all its rounds. Only winds from exactly the
  same direction share runs, even if a round turns one onto another. A wind from 360 is run as 0.
- In round k of n, counting from 0, each wind is turned clockwise by sector × (2k + 1 − n) / 2n
  degrees, so that 0 less 10 is 350. Each round is a whole run from still air, with its own warmup.
- If rounds times samples passes 1,000,000, it's the rounds that are refused, unless the samples are
  out of range by themselves. A bad sector or allowance is refused even with one round.
- A verdict is decided in whole numbers, so a rise that equals its uncertainty isn't more than it,
  and a rise plus its uncertainty that equals what's allowed is within it.
- The allowance turns an unsure spot into no worse only if neither of its rises is above 0, and each
  plus its uncertainty is within the allowance. For excess, that's so many hours at 1 m/s over the limit.
- A spot that's inside a building or on its outline has no rating in that layout, and isn't ranked.
  So a seat on newly opened ground is rated, but has nothing to be worse than.
- A spot is near a wall if its own cell, or one of the eight around it, has a closed link. If it can
  see none of those nine that's open, it's in too narrow a place.
- So is a spot that can't see a square of four cells by four, within six cells of its own. That takes
  in a spot well inside a passage of three cells, and none in a plain passage of five. A closed yard
  needs up to six.
- A site whose spots are all unrated still gives its report and fields.
- For narrow gaps and their warnings, lengths that differ by less than a micrometer count as equal,
  and things that come that close touch. A corner with several nearest points has a line to each.
- An extra point along a wall still counts as a corner for narrow gaps, so it can add a warning.
- Each spot has its own limit, which the caller gives. No comfort standard is built in.
- Speeds are compared in whole millimeters a second, and one that equals the limit isn't gusty.
- Any rise is ranked, however small. Spots that tie in the ranking stay in the site's order.
- A spot whose gusts are rarer but add up to more above its limit counts as worse, and ranks last.
- The open wind is steady once it has risen, so gusts come only from the site's own wakes.
- The air's viscosity is the open wind's speed times a cell's size, divided by 50.
- A wind's speed only scales its results. The pattern of the flow depends on its direction alone.
- The winds' hours may add up to at most 8,784. Any other hours of the year count as calm.
- A spot's yearly peak comes only from winds of more than 0 hours, and is 0 if there are none. A wind
  of 0 hours is run, keeps its own counts and fields, and can make the study unstable.
- A closed courtyard has no wind at all. An outline that crosses itself is filled by the even-odd
  rule.
- A post or a bush that's smaller than a cell can shelter as much as one that fills the cell. A post
  that touches no link between the cells' centers has no effect.
- A hedge has no effect through a wall that it doesn't overlap. One that only rests against a wall
  doesn't overlap it, and nor does one that's wholly inside a building. One that overlaps a straight
  wall anywhere acts on both sides, wherever it runs beside that wall.
- A hedge's resistance comes from its porosity, whatever its width. Overlapping hedges add up.

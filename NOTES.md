# Notes

## Rules that must always hold
1. No air passes through a solid building, however thin it is and however many points its walls
   have. Nothing wholly inside a sealed yard changes the wind outside it.
2. Comfort counts leave out the warmup period, and use exactly the same number of samples for both
   layouts.
3. A run that becomes unstable is reported as such, and gives no comfort rating.
4. Every spot that worsens is in the ranking, worst first, and no other spot is.
5. A proposal that changes nothing makes no spot worse, even if it lists the buildings and hedges in
   another order, draws them the other way around, or adds points along a straight wall.
6. A spot that the grid has no room to measure is never given a rating, and is never reported as
   indoors.
7. Every outdoor spot within ten cells of a narrow gap, between buildings or between hedges, has a
   warning, and no other spot has.
8. A spot that's called worse is always ranked, and one that's called no worse never is.
9. Each wind has exactly the counts and fields that it would have alone, even if it shares a run.
10. An allowance of 0 clears nothing, and raising it can only turn unsure into no worse. It changes
    nothing else in the report, and neither the fields nor the time that a study takes.

## Other rules

### Winds and rounds
- In round k of n, counting from 0, each wind is turned clockwise by sector × (2k + 1 − n) / 2n
  degrees, so that 0 less 10 is 350, and a single round isn't turned. Each round has its own warmup.
- Winds from different directions share nothing, even if a round turns one onto the other.
- The winds' hours may add up to at most 8,784. Any other hours of the year count as calm.
- A wind of 0 hours is run, keeps its own counts and fields, and can make the study unstable and be
  named for it. If every wind has 0 hours, a spot's yearly peak is 0.
- If rounds times samples passes 1,000,000, it's the rounds that are refused, unless the samples are
  out of range by themselves. A bad sector or allowance is refused even with one round.

### The air
- A run is unstable once any cell, in either layout, moves faster than 0.4 cells a step, is more
  than 50% from the density of still air, or isn't a number. That includes the warmup.
- The open wind is steady once it has risen, so gusts come only from the site's own wakes.
- The air's viscosity is the open wind's speed times a cell's size, divided by 50.
- A wind's speed only scales its results. The pattern of the flow depends on its direction alone.

### Spots
- A spot on a building's outline, once both are rounded to the grid, is indoors.
- A spot is measured in the open cells that it can see, among its own and the eight around it. It's
  near a wall if any of those nine has a closed link, and then reads the fastest at each sample.
  Otherwise it reads the nearest. If it can see none, it's in too narrow a place.
- So is a spot that can't see a square of four cells by four, within six cells of its own. That takes
  in a spot well inside a passage of three cells, and none in a plain passage of five. A closed yard
  needs up to six.
- A site whose spots are all unrated still gives its report and fields.
- Speeds are compared in whole millimeters a second, and one that equals the limit isn't gusty. No
  comfort standard is built in.
- Any rise is ranked, however small. A spot whose gusts are rarer but add up to more above its limit
  ranks last.

### Buildings and hedges
- A closed courtyard has no wind at all. An outline that crosses itself is filled by the even-odd
  rule.
- A post or a bush that's smaller than a cell can shelter as much as one that fills the cell. A post
  that touches no link between the cells' centers has no effect.
- A hedge's resistance comes from its porosity, whatever its width. Overlapping hedges add up.
- A hedge has no effect through a wall that it doesn't overlap. One that only rests against a wall
  doesn't overlap it, and nor does one that's wholly inside a building. One that overlaps a straight
  wall anywhere acts on both sides, wherever it runs beside that wall.
- A point within a micrometer of the straight wall between its neighbors changes no rating or field.
  A curve that's drawn so finely that every point is like that keeps its shape, to two micrometers.

### Narrow gaps
- A gap between buildings is a straight line from a listed point of one to a nearest point of
  another, that touches no building between its ends. Hedges play no part in it.
- A gap between hedges is a straight line from a listed point of one's path to a nearest point of
  another's, that touches no building and no hedge's path between its ends. Its length is the line's,
  less half of each hedge's width, whatever their porosity.
- A gap starts only from a listed point, so an extra one along a straight wall or hedge can add a
  warning. A point with several nearest points has a line to each.
- Two buildings, or two hedges, that overlap, cross or anywhere come closer than 1 m, so measured,
  have no gap with each other.
- A spot's distance from a gap is measured to its line, whatever stands between.
- Lengths that differ by less than a micrometer count as equal, and things that come that close touch.

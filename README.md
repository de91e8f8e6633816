# Wind at Street Level

A library for C programs that gives an early hint of where a proposed building will make the street
gustier. It blows each wind through the existing and the proposed layout side by side, with a flat
lattice Boltzmann model. It returns flow fields, and ranks the spots that worsen.

It's a screening aid. The model has no height, so all air goes around buildings and none goes over
them or down their faces. That overstates funneling and misses a tower's downdraft. Flat wakes also
carry a long way, so a small kiosk can move the gusty hours of a seat that's 50 m from it.
Use the ranking to choose what to study properly, and don't quote the hours as a forecast.

## Try it

    stet release --lib c wind.stet -o dist/c
    cc -O2 -iquote dist/c hosts/c/demo.c dist/c/libwind.a -pthread -o dist/demo
    dist/demo dist/gusts.ppm

The demo puts a block of flats on a car park, and draws the gusts before and after. In about 100
seconds on four cores, it prints:

    Gusty hours a year existing proposed
    Bus stop                  0     3024
    Cafe tables            3164      142
    Garden bench              0        0
    Shop doors                0        0
    Car park bench         2703  indoors

    Worth a fuller study:
    1. Bus stop, mostly in wind from 270 degrees

After the ranking, it names any spot that has a warning or is in too narrow a place, and advises
smaller cells. This site has none.

`dist/demo --rounds 5` takes five times as long, and adds a verdict for each spot that has one:

    Gusty hours a year     rise  uncertainty  verdict
    Bus stop             3056.1        192.5  worse
    Cafe tables         -3016.7        203.5  no worse
    Garden bench            3.4         10.1  unsure
    Shop doors              0.0          0.0  no worse

## Call it

[hosts/c/demo.c](hosts/c/demo.c) is a whole caller, and dist/c/wind.h documents each field.
Positions are in meters east and north, and speeds in meters a second.

| Call | What it does |
|-|-|
| `wind_default_settings` | Gives 2 m cells, one round of 500 samples and the rest, for you to adjust |
| `wind_Study_new` | Checks and copies a site: two layouts of buildings and hedges, the spots, and the winds |
| `wind_describe` | Says in English why a site was refused |
| `wind_Study_advance` | Takes some steps, and says whether the study is running, finished or unstable |
| `wind_Study_status`, `_progress`, `_schedule` | Say how far it has got, and how many steps one round takes |
| `wind_Study_report` | Rates each spot in both layouts, ranks those that worsen, and gives any verdicts |
| `wind_Study_fields` | Gives one wind's mean velocity and peak speed in every cell, for both layouts |

Free a study, a report, fields or a text with its `wind_drop_` function. While a study advances, no
other thread may use it. It uses every core unless you call `wind_limit_threads`.

A sample is *gusty* if it's over the spot's own comfort limit. A spot *worsens* if, over a year of
the winds, it's gusty more often or its gusts add up to more above the limit. The ranking goes by
the rise in gusty hours, and then by the rise in that excess.

In each layout, a spot's `wind_Rating` is `rated`, `indoors`, or `too_narrow` if the grid has no room
to measure it. Unless it's rated in both, it has no change, worst wind or verdict, and isn't ranked.

### Extra points along a wall

A point that's within a micrometer of the straight wall between its neighbors is ignored, and changes
no rating or field. **A point that's further off counts as a change,** and even a millimeter can get
spots in a wake ranked. So don't round whatever stays differently in the two layouts. A curve that's
drawn so finely that every point is in line with its neighbors keeps its shape, to two micrometers.

### Seats near walls

The grid holds the air back for a cell or two from any wall. So a spot that's within about two cells
of one reads, at each sample, the *fastest* of the open cells that it can see, among its own and the
eight around it. Any other spot reads the nearest of those.

- A seat that's a cell or more from the walls shows the jet in a passage of five cells. **One that's
  less than a cell from a wall can still read too calm,** with no warning. Use smaller cells for it.
- The rule errs toward gusty, in both layouts. A sheltered seat within two cells of a wall's end can
  read the wind that goes around it, so it may be ranked when that wall is built, and not when it's
  pulled down.

## A wind rose, in rounds

Enter a rose as one wind for each direction and speed, with its hours a year, in any order. Winds
from exactly the same direction share their runs, so give each of a direction's speeds the very same
`from_degrees` (0 and 360 are the same). Each wind keeps its own position, counts and fields.

Set `sector` to the degrees that each direction stands for, such as 30 for a rose of twelve, and
`rounds` to how many times to run it. Each round is a whole run from still air, turned to the middle
of its own slice of the sector: five rounds over the default of 10 degrees are turned by -4, -2, 0, 2
and 4. The counts and fields cover all the rounds equally, and the report's `samples` is their total.

**Cost.** The time goes by directions times rounds, so twelve directions in five rounds take 60 times
as long as one wind in one round. More speeds add no steps, but each wind's fields take memory. More
rounds take almost none. There can be up to 100, so long as rounds times samples is at most 1,000,000.

## Verdicts

A spot that's rated in both layouts has `round_changes`: the year's change, had only that round of
every wind been run. For hours a year, divide a round's `gusty` by the *schedule's* `samples`, and the
whole `change`'s by the report's.

With five rounds or more, it has a `verdict` too. Gusty hours and excess each have a *rise*, which is
the mean of the rounds' changes, and an *uncertainty*, which is three standard errors of that mean.

| `finding` | When | Ranked |
|-|-|-|
| `worse` | Either rise is more than its uncertainty | Always |
| `no_worse` | For both, the rise is at most 0, and the rise plus its uncertainty is within the allowance | Never |
| `unsure` | Anything else | If either rise is above 0 |

The verdict's `rise` and `uncertainty` are those of the gusty hours, in hours a year. So a spot that's
worse by its excess alone may show no rise. A verdict changes no place in the ranking.

- Chance can still give "worse", most often with few rounds.
- A wide sector widens the uncertainty, since real differences between its directions count as chance.
- Verdicts leave out the model's own errors. A flat model, or cells that are too large, can be wrong
  in the same way in every round. A warning of a narrow gap changes no verdict, so read both.

### The allowance

The setting `allowance` says how many more gusty hours a year are too few to matter. It's a whole
number from 0 to 8,784, the same for every spot, and 0 by default. **The library recommends no
figure:** that's the planner's judgment. A spot that would be unsure is called no worse if:

- for gusty hours, its rise plus its uncertainty is at most the allowance,
- for excess, its rise plus its uncertainty is at most the excess of that many hours at 1 m/s over
  the spot's limit, and
- it isn't ranked. A rise above 0 in either measure keeps it unsure, however large the allowance.

A sum that exactly equals what's allowed is within it. Nothing else changes: a spot that's worse stays
worse, one with no verdict still has none, and the rise, the uncertainty and the ranking stay the same.

For example, a seat that a new block shelters has these figures:

| Measure | Rise | Uncertainty | Sum |
|-|-|-|-|
| Gusty hours | -600 | 734.85 | 134.85 |
| Excess, in hours at 1 m/s over the limit | -609.46 | 795.50 | 186.04 |

An allowance of 135 covers its gusty hours, but not its excess. So it's unsure up to 186, and no worse
from 187 on. To get a round's excess in those hours, divide its `excess` by 1,000 times the schedule's
`samples`.

## Warnings of narrow gaps

The grid all but stops the wind in a narrow gap, so a seat beyond one can read far too calm. The
report doesn't guess the wind there. It gives an `existing_warning` or a `proposed_warning`:

- A gap between buildings is a straight line from a corner of one to a nearest point of another, that
  touches no building between its ends. Hedges play no part in it.
- A gap between hedges is a straight line from a listed point of one's path to a nearest point of
  another's, that touches no building and no hedge's path between its ends. Its length is the line's,
  less half of each hedge's width, whatever their porosity.
- A gap is *narrow* if its length is under five cells.
- Two buildings, or two hedges, that overlap, cross or anywhere come closer than 1 m, so measured,
  count as joined, and have no gap with each other.
- In each layout, an outdoor spot that's at most ten cells from a narrow gap's line has a warning,
  whatever stands between. Its `gap_length` is the length of the shortest such gap of either kind, in
  meters. Run the study again with a `cell_size` of at most a fifth of that.
- A warning changes no rating or verdict, and no place in the ranking.
- A recess in a terrace gives a warning too, although no air can pass there: if a house under five
  cells wide is set back at all, the line across its front is a gap between its neighbors. A needless
  warning costs less than a missed passage.

A seat with no warning can still read too calm. The rule misses:

- a passage within a single outline or a single hedge, such as the way into a courtyard or a garden
- a passage between joined buildings or joined hedges, such as one that's under 1 m wide, or tapers
  to that, or a gate between two hedges that meet elsewhere
- a gap between a hedge and a building
- a gap whose line is touched by a post or, between hedges, by a bush or a third hedge, unless that
  makes narrow gaps of its own
- the middle of a long passage, more than ten cells from its corners or its hedges' listed points
- a seat more than ten cells down the jet

## Choosing settings

- **`cell_size`**: a passage needs about five cells across it. A seat in a narrower one may go
  unrated, and one at its mouth or beyond it reads too calm, which the warnings above are for. A block
  that's only about five cells wide can lose its wake's gusts, with no warning: a 10 m square has none
  on 2 m cells, and has them on 0.7 m ones. Halving the cells takes eight times as long.
- **`margin`**: below the default of 3, the grid's edges can hold a wake steady. Its seats are then
  called no worse, with no warning, and listing one more seat can change that. A block 60 m wide lost
  all its gusts at 2, and at 1 even a long warmup didn't bring them back. The default found the
  wakes of blocks up to 120 m wide, the widest that was tried.
- **`warmup_crossings`**: below the default of 2, eddies from the start can be counted as gusts, and
  sampling can begin before a wake has any.
- **`sampling_crossings`**: a wide block's gusts take about two crossings to start, so a value well
  under the default of 4 can lose its wake too. Wakes are chaotic, so a small change near the foot of
  the ranking may be chance. Sampling for longer helps, and five or more `rounds` say how sure it is.
- **`lattice_speed`**: if a study is unstable, lower this and run it again.

A site's size is that of the box around both layouts and all the spots. At the defaults, on four
cores, each round of each direction takes about:

| Square site | Time |
|-|-|
| 50 m | 10 seconds |
| 100 m | 1 minute |
| 200 m | 8 minutes |
| 562 m | 2 hours |

**The largest square site that the defaults accept is 562 m,** or 560 m if its edges fall between the
cells' own. A long, thin one can be up to about 600 m. That's the default limit of four million cells,
which takes 800 MB, plus 130 MB for each wind's fields. For a larger site, raise `max_cells` or
`cell_size`, and leave the margin.

## What's proved

These hold for every site that's accepted and every size of grid, unless the process stops (see the
end of this page). A site is refused only by the checks on the input and on the grid's bounds, whose
limits are only tested.

The proofs are about corners and spots as they lie on the grid, rounded to 1/1,024 of a cell.
Picking out an outline's corners from its extra points, that conversion from meters, and telling a
building's inside from its outside, are only tested. Nothing here proves that the wind is realistic:
a stable study can still show false gusts, as at the only way into a large courtyard (see
[REVIEWS.md](REVIEWS.md)).

- **Buildings.** Air moves along *links* between the centers of neighboring cells. A building, however
  thin, closes every link that touches its outline, and every link of a cell whose center it covers.
  It closes no others, and no crossing of a wall is missed. Each layout's air is stepped among its own
  walls, in every wind. That no false crossing is found, and where each link lies, are only tested.
- **A step.** A cell's next air depends on no air but its own and what arrives by its open links, so
  nothing that the air does outside a sealed yard reaches the air inside. That the open wind is
  fed in only at the border, clear of every building, and that a hedge's drag stops at a wall, are
  only tested.
- **Instability.** A study becomes unstable in exactly the first step in which the air that arrives
  at some cell is too fast, too dense, too thin or not a number, and it names that round, layout
  and step, and the direction's first wind. It then stays so, and gives no report. A study that
  finishes is never refused its report. The formulas for a cell's speed and density are only tested.
- **Samples.** None is taken during any round's warmup. Every count and every flow field, in both
  layouts, has exactly the number that was asked for from each round, and they're taken together,
  from the same air. Working out the warmup's length, and converting speeds to millimeters a second,
  are only tested.
- **Spots.** A spot is reported as indoors exactly where a building stands on it, after the rounding.
  So one that's right on a slanting wall may count as indoors or outdoors. An outdoor spot is either
  reported as too narrow, or measured against its own limit, by the fastest of some open cells with no
  building in between. Which spots are too narrow, and which cells those are, are only tested.
- **Warnings.** In each layout, a spot has a warning exactly if it's outdoors and within ten cells of
  one of the narrow gaps that were found, and the warning gives the shortest of those. Finding the
  gaps, and measuring lengths and distances, are only tested.
- **Winds.** Each wind's counts and fields come from whole runs of every round, each from still air,
  that were given its direction and speed, and it counts for its own hours. It has fields exactly
  when its direction has finished. Turning the direction for each round, and making the open wind
  from it as it rises, are only tested.
- **Shared runs.** Winds share their runs exactly if they're from the same direction, and directions
  run in the order first listed. A shared run begins as a wind's own would, stays so at every step and
  round, and gives it the same counts and fields. Reading a direction, so that 360 is 0, is only
  tested, and so is that the winds have no effect on the grid.
- **The report.** A spot's gusty hours, peak speed, change and worst wind all follow from those
  counts and hours, and a wind of 0 hours never sets the peak. Only spots that are rated in both
  layouts can be ranked, so a seat that the proposal leaves too narrow never is. Of those spots, the
  ranking has just the ones that worsen, once each, worst first, with ties in the site's order. One
  that worsens in no wind is never ranked. One that worsens in a wind that blows, and improves in
  none, always is.
- **Verdicts.** A spot that's rated in both layouts has a change for each round, and they add up to
  its year's change. It has a verdict exactly if there are five or more, and its finding follows from
  them and the allowance by the table above, with no rounding. One that's called worse is always
  ranked, and one that's called no worse never is. That each change belongs to its own round, and the
  figures for the rise and its uncertainty, are only tested.
- **The allowance.** At 0, a spot is no worse exactly if each rise plus its uncertainty is at most 0.
  For the same rounds' changes, raising it can only turn unsure into no worse, and leaves the rise and
  its uncertainty as they are. That it has no effect on the runs, and so on the counts and fields, is
  only tested.
- **No change.** If the two layouts are identical, point for point, no spot is ranked. That the order
  and direction in which buildings and hedges are drawn make no difference is only tested, and so is
  that extra points along a wall make none.

The claims on the exports are in [wind.stet](wind.stet). [model/air_rules.stet](model/air_rules.stet)
and [model/rating_rules.stet](model/rating_rules.stet) say what a step and a report have to be, and
[model/run_rules.stet](model/run_rules.stet) compares a shared run with a wind's own.

## What's only tested

How a cell mixes its air is compared with a plain textbook version, one step at a time. Ripples die
away in generated winds of up to a third of a cell a step, so the mixing makes no gusts of its own.
Whole studies are run from C, to check open ground, funnels, a hedge against Taylor's theory of
screens, a sealed yard, 48 houses, and that the results don't depend on threads or on how the steps
are divided. Checking the input, laying out the grid, the hedges' drag and where a field lies on the
map are tested too. Tests fix the value of the viscosity and the demo's ranking, but nothing has been
compared with a wind tunnel or a real street.

The wakes of blocks from 16 to 80 m wide are checked at the defaults, and so is the jet in a passage of
five cells. Most other studies use a smaller margin, for speed. The scripts in slow/ run the demo and
the larger studies at the defaults. They take about half an hour, so `stet test` leaves them out.

Generated yards, with sheds and hedges inside, are checked to leave every link and all the drag
outside them as it was.

Studies of several rounds are compared with a separate study of each round, and of each wind.

Warnings are compared with a plain version of their rule in exact arithmetic, on generated layouts
that are also turned and moved far from the origin.

Indexes and sums are checked as the library runs. If one fails, or memory runs out, the process
stops, unless the call is inside `wind_TRY` (see dist/c/wind_rt.h).

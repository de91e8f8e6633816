# Wind at Street Level

This C library gives planners an early hint of where a proposed building will make the street
gustier. Your map tool supplies the buildings and hedges, before and after, with the winds and the
*spots* where people sit. The library blows each wind through both layouts on a flat grid of cells,
with a lattice Boltzmann model. It returns flow fields, and ranks the spots that worsen.

It's a screening aid, with [known limits](#known-limits). Use the ranking to choose what to study
properly, and don't quote the hours as a forecast.

## Run a study

This whole program, [hosts/c/example.c](hosts/c/example.c), asks whether new flats across the road
from a shop would funnel the west wind past a bus stop. Positions are in meters east and north, and
speeds are in meters a second.

```c
#include <stdio.h>

#include "wind.h"

// A list is its items, their count, and a capacity of 0, which says that the items are ours.
#define LIST(items) {items, sizeof(items) / sizeof *(items), 0}

int main(void) {
  wind_Point shop[] = {{0, 6}, {16, 6}, {16, 20}, {0, 20}};
  wind_Point flats[] = {{0, -20}, {16, -20}, {16, -6}, {0, -6}};
  wind_Building before[] = {{LIST(shop)}}, after[] = {{LIST(shop)}, {LIST(flats)}};
  const char *names[] = {"Bench", "Bus stop"};
  wind_Spot spots[] = {{.at = {19, -13}, .comfort_limit = 4}, {.at = {9, 0}, .comfort_limit = 7}};
  wind_Wind winds[] = {{.from_degrees = 270, .speed = 5, .hours = 1000}};
  wind_Site site = {
    .existing.buildings = LIST(before), .proposed.buildings = LIST(after),
    .spots = LIST(spots), .winds = LIST(winds)};

  wind_Settings settings = wind_default_settings();
  wind_StudyOrProblem study = wind_Study_new(&site, &settings);
  if (study.kind == wind_StudyOrProblem_failed) {
    fputs("The site was refused.\n", stderr);
    return 1;
  }

  wind_Study_advance(&study.ok, INT64_MAX);
  wind_ReportOrNoResult report = wind_Study_report(&study.ok);
  wind_drop_Study(&study.ok);
  if (report.kind == wind_ReportOrNoResult_failed) {
    fputs("The air became unstable, so there's no rating.\n", stderr);
    return 1;
  }

  for (size_t place = 0; place < report.ok.ranking.size; place++) {
    int64_t i = report.ok.ranking.data[place];
    wind_SpotRating spot = report.ok.spots.data[i];
    printf("%s goes from %.0f gusty hours a year to %.0f.\n", names[i],
           spot.existing.rated.gusty_hours, spot.proposed.rated.gusty_hours);
  }

  // The ranking can miss a spot that the cells are too large for.
  for (size_t i = 0; i < report.ok.spots.size; i++) {
    wind_SpotRating spot = report.ok.spots.data[i];
    if (spot.existing.kind == wind_Rating_too_narrow || spot.existing_warning.is_some ||
        spot.proposed.kind == wind_Rating_too_narrow || spot.proposed_warning.is_some) {
      printf("%s needs smaller cells.\n", names[i]);
    }
  }
  wind_drop_Report(&report.ok);
}
```

Build the library and run the example from this folder:

    stet release --lib c wind.stet -o dist/c
    cc -O2 -iquote dist/c hosts/c/example.c dist/c/libwind.a -pthread -o dist/example
    dist/example

It takes about five seconds on four cores. The flats shelter the bench, so it prints only this:

```text
Bus stop goes from 0 gusty hours a year to 730.
```

The header, dist/c/wind.h, documents every call and field. `wind_describe` says in English why a site
was refused, and `wind_Study_fields` gives one wind's mean velocity and peak speed in every cell. To
show progress, advance a few thousand steps at a time and call `wind_Study_progress`. Free a study, a
report, fields or a text with its `wind_drop_` function. While a study advances, no other thread may
use it. It uses every core unless you call `wind_limit_threads`.

## Read the report

The air is *gusty* when it's over the spot's own comfort limit. A spot *worsens* if, over a year of
the winds, it's gusty more often or its gusts add up to more *excess* above the limit. The ranking
goes by the rise in gusty hours, then by the rise in excess, and then by the site's order.

In each layout, a spot is `rated`, `indoors`, or `too_narrow` if the grid has no room to measure it.
Unless it's rated in both, it has no change, worst wind or verdict, and isn't ranked.

The grid all but stops the wind in a gap of under five cells, between two buildings or two hedges. So
an outdoor spot within ten cells of one has a *warning*, which changes no rating, verdict or ranking.
Run the study again with a `cell_size` of at most a fifth of the warning's `gap_length`.
[NOTES.md](NOTES.md) says exactly what counts as a gap, and has the library's other fine rules.

### A wind rose, in rounds

Enter a rose as one wind for each direction and speed, with its hours a year, in any order. Winds with
exactly the same `from_degrees` share one *run* of the model, and 360 is the same as 0. More speeds
therefore add no steps, although each wind keeps its own position, counts and fields.

Wakes are chaotic, so a small change may be chance. To find out, set `rounds` to five or more, and
`sector` to the degrees that each direction stands for, such as 30 for a rose of twelve. Each round
starts from still air, with the wind turned to its own slice of the sector. The counts and fields
cover all the rounds equally. The time goes by directions times rounds, so twelve directions in five
rounds take 60 times as long as one wind in one round. More rounds take almost no memory.

### Verdicts and the allowance

With five rounds or more, a spot has a *verdict*. Its gusty hours and its excess each have a *rise*,
which is the mean of the rounds' changes, and an *uncertainty*, which is three standard errors of
that mean. The verdict gives the figures for gusty hours, and one of three findings:

- The spot is `worse` if either rise is more than its uncertainty.
- It's `no_worse` if neither rise is above 0, and each plus its uncertainty is at most the allowance.
- Otherwise it's `unsure`.

The setting `allowance` says how many more gusty hours a year are too few to matter. For excess, it
counts as that many hours at 1 m/s over the limit. It's 0 by default, and the library recommends no
figure, since that's the planner's judgment. For example, a sheltered seat's gusty hours change by
-600 ± 734.85, and its excess by -609.46 ± 795.50. The sums are 134.85 and 186.04, so it's unsure up
to an allowance of 186, and no worse from 187 on.

### A larger example

[hosts/c/demo.c](hosts/c/demo.c) puts a block of flats on a car park, in three winds, and draws the
gusts before and after.

    cc -O2 -iquote dist/c hosts/c/demo.c dist/c/libwind.a -pthread -o dist/demo
    dist/demo dist/gusts.ppm

In about 100 seconds on four cores, it prints:

    Gusty hours a year existing proposed
    Bus stop                  0     3024
    Cafe tables            3164      142
    Garden bench              0        0
    Shop doors                0        0
    Car park bench         2703  indoors

    Worth a fuller study:
    1. Bus stop, mostly in wind from 270 degrees

`dist/demo --rounds 5` takes five times as long, and adds the verdicts:

    Gusty hours a year     rise  uncertainty  verdict
    Bus stop             3056.1        192.5  worse
    Cafe tables         -3016.7        203.5  no worse
    Garden bench            3.4         10.1  unsure
    Shop doors              0.0          0.0  no worse

## What's proved

These hold for every site that's accepted, unless the process stops. They're about corners and spots
as they lie on the grid, rounded to 1/1,024 of a cell. Nothing proves that the wind is realistic.

- **No air passes through a building.** Air moves along *links* between the centers of neighboring
  cells. A building, however thin, closes just the links that it's found to touch and those of the
  cells that it covers, and no crossing of a wall is missed. A cell's next air depends on no air but
  its own and what arrives by its open links.
- **Both layouts are sampled alike.** No sample is taken during a warmup. Every count and field has
  exactly the samples that were asked for from each round, taken together from the same air.
- **An unstable study gives no rating.** It stops for good at the first step in which any air is too
  fast, too dense, too thin or not a number. It names that round, layout and step, and the
  direction's first wind. A study that finishes always gives its report.
- **A spot is measured on its own side of any wall.** It's indoors exactly where a building stands on
  it. Otherwise it's too narrow, or is measured against its own limit in open cells that it can see.
- **Warnings follow from the gaps that were found.** A spot has one exactly if it's outdoors and
  within ten cells of such a gap, and the warning gives the shortest of those.
- **Sharing a run changes nothing.** On the same grid, each wind has the counts and fields that it
  would have alone. Directions run in the order first listed, each through all its rounds. A wind has
  fields exactly when its direction has finished, even if a later one is unstable.
- **The report follows from the counts and the winds' hours.** A wind of 0 hours never sets a spot's
  peak. The ranking has just the spots that worsen, once each and in order. Of the spots rated in both
  layouts, one that worsens in no wind is never ranked, and one that worsens in a wind that blows, and
  improves in none, always is. If the layouts are identical, point for point, nothing is ranked.
- **Findings follow the rules above, with no rounding.** The rounds' changes add up to the year's. A
  spot that's called worse is always ranked, and one that's called no worse never is. An allowance of
  0 clears nothing, and for the same changes, raising it can only turn unsure into no worse.

`stet prove --thorough` checks these. The main claims are in [wind.stet](wind.stet), and the files
in model/ whose names end in `_rules.stet` say what a step, a shared run and a report have to be.

## What's only tested

- **The map** is only tested on its way to the grid. That covers the limits on the input, laying out
  the grid and its links, picking out and rounding corners, telling inside from outside, finding no
  false crossings, and choosing which spots are too narrow and which cells measure the rest. Tests
  also check that the order of drawing, and extra points along a wall, change no rating or field.
- **The air's mixing** is compared with a plain textbook version, and ripples are checked to die
  away. Tests cover the formulas for speed, density and viscosity, the warmup's length, and how the
  wind is read, turned and fed in at the border. They cover a hedge's drag too, and that it stops at
  a wall, so that nothing in a sealed yard changes the street outside.
- **Finding and measuring gaps** is compared with a plain version in exact arithmetic, on generated
  layouts.
- **Some of the results' details** are only tested: converting speeds, where a field lies on the map,
  that each change belongs to its own round, and the figures for a rise and its uncertainty. So is
  that the winds don't affect the grid, and that the allowance doesn't affect the counts or fields.
- **Whole studies** are run from C, to check open ground, funnels, wakes, passages and hedges, and
  that the results don't depend on threads or on how the steps are divided.

`stet test --thorough --scripts` runs the tests. It leaves out the scripts in slow/, which take about
half an hour to run the demo and the larger studies at the default settings.

## Known limits

**The model is flat.** All air goes around buildings, and none goes over them or down their faces.
That overstates funneling and misses a tower's downdraft. Wakes also carry a long way, so a kiosk can
move the gusty hours of a seat 50 m from it. Nothing has been compared with a wind tunnel or a street.

**A gusty seat can be missed, with no warning.**

- A seat that the proposal leaves too narrow isn't ranked and may have no warning, so a map tool must
  show such seats too.
- A 10 cm post can hide a funnel from a seat 6 m behind it.
- A seat that's less than a cell from a wall can read too calm. Use smaller cells for it.
- A funnel that tapers to under 1 m has no warning. Nor has any other passage between two buildings,
  or two hedges, that come that close anywhere.
- There's no warning for a passage within a single outline or hedge, or between a hedge and a building.
- A post in a gap can cancel its warning, and so can a bush or a third hedge in a gap between hedges.
- Warnings reach only ten cells down a jet. They also miss the middle of a long passage, more than
  ten cells from its listed points.
- A block that's only about five cells wide can lose its wake's gusts. A 10 m square has none on the
  default cells of 2 m, and has them on 0.7 m ones.
- A `margin` below the default of 3 can hold a wake steady, and listing one more seat can then change
  the verdicts. The default found the wakes of blocks up to 120 m wide, the widest that was tried.
  Lowering `warmup_crossings` below 2, or `sampling_crossings` well below 4, can lose a wake too.

**A seat can be ranked or warned of needlessly.**

- The only way into a large courtyard can show false gusts, which a lower `lattice_speed` removes. A
  160 m block gives 106 gusty hours there at a margin of 1.
- A hedge drawn in two pieces shelters more at the join than the same hedge in one.
- A point that's more than a micrometer off a straight wall counts as a change, and even a millimeter
  can get spots in a wake ranked. So draw whatever stays in the same way in both layouts.
- Within about two cells of a wall, a spot reads the fastest of the cells around it. So a sheltered
  seat near a wall's end may be ranked when that wall is built, and not when it's pulled down.
- A warmup of under 2 crossings can count eddies from the start as gusts.
- A recess in a terrace gives a warning if it's under five cells wide, although no air passes there.
  A needless warning costs less than a missed passage.

**Some answers are left to chance.** A spot right on a slanting wall may be indoors or rated. Chance
can still give a verdict of worse, most often with few rounds, and a wide sector widens the
uncertainty. Verdicts leave out the model's own errors, which can be the same in every round.

**Large sites are slow.** A site's size is that of the box around both layouts and all the spots. At
the defaults, on four cores, each round of each direction takes about 10 seconds for a 50 m square,
a minute for 100 m, 8 minutes for 200 m and 2 hours for 562 m. Halving the cells takes eight times as
long. The largest square that the defaults accept is 562 m, or 560 m if its edges fall between the
cells' own, and a long, thin site can reach about 600 m. That takes 800 MB, plus 130 MB for each
wind's fields. For a larger site, raise `max_cells` or `cell_size`, and leave the margin.

**A study can fail.** If it becomes unstable, lower `lattice_speed` and run it again. If memory runs
out, or a check on an index or a sum fails, the process stops, unless the call is inside `wind_TRY`
(see dist/c/wind_rt.h).

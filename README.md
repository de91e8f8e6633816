# Wind at Street Level

A library for C programs that gives an early hint of where a proposed building will make the street
gustier. It blows each wind through the existing and the proposed layout side by side, with a flat
lattice Boltzmann model. It returns flow fields, and ranks the spots that worsen.

It's a screening aid. The model has no height, so all air goes around buildings and none goes over
them or down their faces. That overstates funneling and misses a tower's downdraft. Use the ranking
to choose what to study properly, and don't quote the hours as a forecast.

## Try it

    stet release --lib c wind.stet -o dist/c
    cc -O2 -iquote dist/c hosts/c/demo.c dist/c/libwind.a -pthread -o dist/demo
    dist/demo dist/gusts.ppm

The demo puts a block of flats on a car park, draws the gusts before and after, and prints:

    Gusty hours a year existing proposed
    Bus stop                  0     4637
    Cafe tables            4968      756
    Garden bench              0        0
    Shop doors                0        0
    Car park bench         2972  indoors

    Worth a fuller study:
    1. Bus stop, mostly in wind from 270 degrees

## Call it

[hosts/c/demo.c](hosts/c/demo.c) is a whole caller, and dist/c/wind.h documents each field.
Positions are in meters east and north, and speeds in meters a second.

| Call | What it does |
|-|-|
| `wind_default_settings` | Gives 2 m cells, 500 samples and the rest, for you to adjust |
| `wind_Study_new` | Checks and copies a site: two layouts of buildings and hedges, the spots, and the winds |
| `wind_describe` | Says in English why a site was refused |
| `wind_Study_advance` | Takes some steps, and says whether the study is running, finished or unstable |
| `wind_Study_status`, `_progress`, `_schedule` | Say how far it has got, and how many steps each wind takes |
| `wind_Study_report` | Rates each spot in both layouts, and ranks those that worsen |
| `wind_Study_fields` | Gives one wind's mean velocity and peak speed in every cell, for both layouts |

Free a study, a report, fields or a text with its `wind_drop_` function. While a study advances, no
other thread may use it. It uses every core unless you call `wind_limit_threads`.

A sample is *gusty* if it's over the spot's own comfort limit. A spot *worsens* if, over a year of
the winds, it's gusty more often or its gusts add up to more above the limit. The ranking goes by
the rise in gusty hours, and then by the rise in that excess.

## Choosing settings

- **`cell_size`**: a passage needs about five cells across it. Halving it takes eight times as long.
- **`margin`**: the grid's edges squeeze the wind a little. At the default of 1, about 9% more wind
  got through a hedge than at 8. A wider margin is truer and slower.
- **`sampling_crossings`**: wakes are chaotic, so a small change near the foot of the ranking may be
  chance. Sample for longer to find out.
- **`lattice_speed`**: if a study is unstable, lower this and run it again.

On four cores, a site 200 m across takes about 10 seconds for each wind. The default limit of four
million cells takes about an hour for each, and 600 MB, plus 130 MB for each wind's fields.

## What's proved

- Once a building is placed on the grid, every link between neighboring cells that touches its
  outline is closed, however thin it is. The test for touching, that other links stay open, and that
  no air crosses a closed link are only tested.
- No sample is counted during the warmup, and every count in a report, in both layouts, is of
  exactly the number of samples that was asked for.
- A study is unstable exactly if one of its steps reported that the air left the model's limits. It
  then stays so, and gives no report. A study that finishes is never refused its report. That a
  step notices a bad cell is only tested.
- The ranking has each spot whose reported change is for the worse exactly once, worst first, and
  no other. Adding up that change from the counts is only tested.

## What's only tested

The airflow itself is compared with a plain textbook version, one step at a time. Whole studies are
run from C, to check open ground, a funnel, a hedge against Taylor's theory of screens, a sealed
yard, and that the results don't depend on threads or on how the steps are divided. Checking the
input, placing it on the grid and the flow fields are tested too. Nothing has been compared with a
wind tunnel or a real street.

Indexes and sums are checked as the library runs. If one fails, or memory runs out, the process
stops, unless the call is inside `wind_TRY` (see dist/c/wind_rt.h).

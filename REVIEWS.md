# Reviews

## 2027-01-08, at f31403a

All of this was run from a C caller, against the released library. Settings are the defaults unless
given. A box is (west, south, east, north), a spot is (x, y) in meters, and a wind is (degrees, m/s,
hours).

### Bugs, worst first

**1. A courtyard with one way in has gales that no wind could make, and they're called worse.**

- Input: both layouts have the boxes (0, 0, 160, 20), (0, 20, 20, 140), (140, 20, 160, 140),
  (0, 140, 74, 160) and (86, 140, 160, 160). That's a block around a courtyard, with one passage, six
  cells wide. The existing layout also shuts the passage's inner end with (74, 140, 86, 142), and the
  proposal takes that away. The spots are (81, 151) in the passage and (81, 135) in the courtyard,
  both with a limit of 4. The wind is (270, 6, 1000), across the passage's mouth.
- Right answer: neither spot is gusty or ranked, or else the study says that it can't be trusted. In
  a flat model the courtyard has no other way out, so no wind can blow through the passage. And
  `lattice_speed` is offered only as a trade of steadiness for time. It shouldn't decide the answer.
- What it did: at the default, it ranked both, with no warning and no instability.

  | `lattice_speed` | Passage | Courtyard | Verdicts with 5 rounds |
  |-|-|-|-|
  | 0.04, the default | 106 hours, peak 6.34 | 16 hours, peak 4.72 | both worse, with peaks of 8.21 and 5.49 |
  | 0.02 | 0 hours, peak 1.31 | 0 hours, peak 0.77 | not run |
  | 0.01 | 0 hours, peak 0.33 | 0 hours, peak 0.17 | both no worse, with peaks of 0.44 and 0.20 |

  The mean flow through the passage is about 0. A warmup of 10 crossings still gives a peak of 6.00.
  Blocks of 100 m and 140 m, each drawn as one outline, had passage peaks four to six times as high
  at 0.04 as at 0.02.

**2. The same building, with one more point along a wall, makes spots worse.**

- Input: the existing building is (0, 0), (30, 10), (24, 28), (-6, 18). The proposed one is the same,
  with (9.9, 3.3), which is on its first wall, put in after (0, 0). Map tools add such points when they
  snap or node outlines. There are twelve spots, at x of 50, 60 and 70 and y of -5, 5, 15 and 25, each
  with a limit of 5. The wind is (270, 5, 1000).
- Right answer: no spot is ranked. Rule 6 of NOTES.md says that a proposal that changes nothing makes
  no spot worse.
- What it did: it ranked 11 of the 12, and (50, 15) went from 236 gusty hours to 372. With 5 rounds
  it ranked 10, and called two worse: (50, 5) by 79.6 ± 29.8 hours, and (50, 15) by 111.6 ± 66.3.
  Without the extra point, it ranks none.

**3. A spot on a slanting wall is rated or indoors by chance.** This is minor.

- Input: an empty existing layout, with the four-cornered building and the wind of bug 2. The spots
  (0.6, 0.2), (0.9, 0.3), (3.6, 1.2) and (3.9, 1.3) are all on its first wall, with a limit of 1.
- Right answer: all four are indoors in the proposed layout. NOTES.md says that a spot on an outline
  has no rating.
- What it did: it called the second and fourth indoors, and rated the others, at 1,000 hours and 0.
  A door that's snapped to a wall could go either way.

### For the owner to decide

README.md or NOTES.md admits each of these, but they could hurt a planner. The first three have an
empty existing layout, the wind (0, 5, 1000), and limits of 5.5.

- **A jet through a gap in a hedge is called no worse, with no warning.** Hedges run from (-20, 0) to
  (-2, 0) and from (2, 0) to (20, 0), 1 m wide with a porosity of 0.1. In 5 rounds, the spot (0, -3)
  has 0 gusty hours and a peak of 1.37, and is no worse, with an uncertainty of 0. In one round on
  0.5 m cells, it has 1,000 hours and a peak of 11.9. Should hedges give warnings too?
- **A funnel that tapers to under 1 m has no warning either.** The buildings are (-30, 0), (-0.45, 0),
  (-3, 12), (-30, 12) and its mirror image in x. The spot (0, -2) has 0 hours and a peak of 1.08, and
  isn't ranked. On 0.3 m cells, it has 274 hours and a peak of 16.49, and is ranked first.
- **A seat that the proposal hems in drops out of the ranking.** Between the boxes (-20, 0, -3, 50) and
  (3, 0, 20, 50), the spot (0, 25) is too narrow to rate, and has no warning. On 1 m cells it goes from
  0 hours to 1,000. A tool that shows only the ranking and the warnings would say that all is well.
- **The allowance never clears a ranked spot, though its ticket says that it should.** In the ticket's
  case 1, C has a rise of 455.6 ± 499.4, and is still unsure at 956 and at 8,784. This errs on the safe
  side, but leaves planners to clear every small rise by hand. It's the open question in NOTES.md.

### Tried, with nothing found

- The ticket's cases 1 to 3 on both sides of each threshold, bad allowances, and the demo's output.
- 300 generated sites, turned and moved as far as 13,000 km from the origin. Seats in a passage of five
  cells were rated, sealed yards with walls down to 1 mm were dead calm, and warnings were right at
  1 m, five cells and ten cells. Reversing, reordering and closing the outlines changed nothing.
- A square building split in two, a limit that equals the wind's speed, an unstable run, an unfinished
  one, negative steps, and settings that are huge, tiny or not a number.
- The most rounds and samples in 100 m/s all year (40 s), and 8,784 winds from four directions (2 s).
  Setting up 1,600 buildings of 32 corners with 1,000 spots took 13 s.

## 2027-01-08, a second review, at a759b4c

This looks where the review above didn't, and uses the same kind of caller and the same notation.
Unless a case says otherwise, there are 5 rounds, the other settings are the defaults, the existing
layout is empty, the wind is (0, 5, 1000), and each limit is 5.5. Every study in the next two
sections was stable, and gave no warning.

### Bugs, worst first

**1. At the default margin, a new block's wake loses its gusts, and its seats are called no worse.
Listing one more seat turns them to worse.**

- Input: the proposal is the box (-30, 0, 30, 10). The spots are (1, -9) behind it, and (35, 5) at its end.
- Right answer: both are ranked and worse, as they are once the grid has room. A spot only measures
  the air, so listing another shouldn't decide their verdicts. README.md says that the grid's edges
  "squeeze the wind a little", and gives 9% *more* wind as its example.
- What it did: it ranked nothing, in five rounds or in one. These are the rises in gusty hours:

  | Study | (1, -9) | (35, 5) |
  |-|-|-|
  | As above | no worse, 0 ± 0, peak 4.67 | no worse, 0 ± 0, peak 3.69 |
  | With a third spot at (1, -101) | worse, 718 ± 27, peak 13.23 | worse, 436 ± 68, peak 12.43 |
  | With a `margin` of 2 | unsure, 373 ± 460, peak 11.95 | unsure, 210 ± 270, peak 11.94 |
  | With a `margin` of 4 | worse, 697 ± 10, peak 11.92 | worse, 350 ± 106, peak 10.90 |

  It's not one unlucky shape. Behind blocks of 20 by 10 m, 40 by 10, 40 by 20 and 80 by 12, the spot
  (1, -9) also went from no worse, 0 ± 0, to worse when a spot was added two widths downwind.

**2. A seat near the middle of a five-cell passage is called no worse, in a jet of 9 m/s or more.**

- Input: the proposal is the boxes (-25, 0, -5, 20) and (5, 0, 25, 20), which leave a passage of 10 m.
  The spots are (-2, 10) and its mirror image (2, 10), each 3 m from a wall.
- Right answer: both are ranked and worse. The site and the rounds' winds are symmetrical, the passage
  has the five cells that README.md asks for, and the seat is in none of its list of misses. On cells
  of 1 m and of 0.5 m, both are worse by over 970 hours.
- What it did: (2, 10) is worse by 1,000 ± 0, with a peak of 9.64. But (-2, 10) is no worse, 0 ± 0,
  with a peak of 4.19, and isn't ranked. Move the whole site 1 cm east or west, spots and all, and both
  are worse by 1,000 ± 0.

**3. A hedge inside a sealed yard slows the wind outside its wall.**

- Input: both layouts have a walled yard, made of the boxes (1.2, 1.2, 30.8, 1.5), (1.2, 1.2, 1.5, 30.8),
  (30.5, 1.2, 30.8, 30.8) and (1.2, 30.5, 30.8, 30.8). The existing one has a hedge from (2.1, 2.1) to
  (2.1, 29.9), 1 m wide with a porosity of 0.3, which is wholly inside and touches no wall. The proposal
  removes it. The spots (1, 1) and (1, 31) are in the street, and the wind is (270, 5, 1000).
- Right answer: no change, and nothing ranked. No air passes through a wall, and NOTES.md says that a
  closed courtyard has no wind at all, so no wind reaches the hedge.
- What it did: both went from 0 gusty hours to 1,000, and are worse by 1,000 ± 0. Their peaks went from
  5.07 and 5.25 to 6.84 and 7.06. With the hedge 1 m further in, nothing changes.

### For the owner to decide

NOTES.md admits the rule behind each of these, but they could hurt a planner.

- **A 10 cm post can hide a funnel, and a bus stop has such a post.** Both layouts have the box
  (0.95, 0.95, 1.05, 1.05), and the proposal adds (-32, -10, -12, 10) and (14, -10, 34, 10). The spot
  (1, -5), 6 m behind the post, is no worse, 0 ± 0, with a peak of 0.97. Without the post, or with it
  0.5 m to the east, the spot is worse by 1,000 ± 0, with a peak of over 9.5. Should so small a
  building be left out, or give a warning?
- **A hedge that's drawn in two pieces shelters more than the same hedge in one.** The existing hedges
  run from (-20, 1) to (1, 1) and from there to (20, 1), 1 m wide with a porosity of 0.5. The proposal
  has one hedge through the same three points. In the wind (0, 7, 1000), with limits of 5, the spots
  (1, -3) and (1, -9) go from 0 gusty hours to 1,000, and are called worse. "Overlapping hedges add up"
  covers the pieces' round ends, but a planner would say that nothing has changed (rule 6).

### Tried, with nothing found

- Six studies at once on the caller's threads, with different numbers of steps in a call, and two of
  them in other rounding modes. The field that was compared matched a lone study's exactly, and progress
  only rose. The spots and winds were overwritten and freed after `wind_Study_new`, and the reports and
  fields were read after their studies were dropped. Fields were refused for winds that don't exist.
- Following a warning's advice for gaps of 3.3 m and 7.1 m. The warnings went, and the seats were ranked.
- Pulling down a bus shelter with 10 cm walls, at four offsets from the grid. Its seat was always worse.
- A building listed twice, one inside another, a hedge with a porosity of 1, and an extra point along a
  slanting hedge. None got a spot ranked. Open ground read exactly the wind's speed from five directions.
- Setting up a hedge of 10,000 points (7 s), a building of 10,000 corners (under 1 s), and 10,000 spots
  among 400 buildings (6 s).

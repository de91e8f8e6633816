# Reviews

## 2027-01-08, at f31403a

All of this was run from a C caller, against the released library. Settings are the defaults unless
given. A box is (west, south, east, north), a spot is (x, y) in meters, and a wind is (degrees, m/s,
hours).

### Bugs, worst first

**1. A courtyard with one way in has gales that no wind could make, and they're called worse.**

- Input: both layouts have the boxes (0, 0, 160, 20), (0, 20, 20, 140), (140, 20, 160, 140),
  (0, 140, 74, 160) and (86, 140, 160, 160). That's a block around a courtyard, with one passage, six
  cells wide. The existing layout also shuts the passage's inner end with (74, 140, 86, 142), and the
  proposal takes that away. The spots are (81, 151) in the passage and (81, 135) in the courtyard,
  both with a limit of 4. The wind is (270, 6, 1000), across the passage's mouth.
- Right answer: neither spot is gusty or ranked, or else the study says that it can't be trusted. In
  a flat model the courtyard has no other way out, so no wind can blow through the passage. And
  `lattice_speed` is offered only as a trade of steadiness for time. It shouldn't decide the answer.
- What it did: at the default, it ranked both, with no warning and no instability.

  | `lattice_speed` | Passage | Courtyard | Verdicts with 5 rounds |
  |-|-|-|-|
  | 0.04, the default | 106 hours, peak 6.34 | 16 hours, peak 4.72 | both worse, with peaks of 8.21 and 5.49 |
  | 0.02 | 0 hours, peak 1.31 | 0 hours, peak 0.77 | not run |
  | 0.01 | 0 hours, peak 0.33 | 0 hours, peak 0.17 | both no worse, with peaks of 0.44 and 0.20 |

  The mean flow through the passage is about 0. A warmup of 10 crossings still gives a peak of 6.00.
  Blocks of 100 m and 140 m, each drawn as one outline, had passage peaks four to six times as high
  at 0.04 as at 0.02.

**2. The same building, with one more point along a wall, makes spots worse.**

- Input: the existing building is (0, 0), (30, 10), (24, 28), (-6, 18). The proposed one is the same,
  with (9.9, 3.3), which is on its first wall, put in after (0, 0). Map tools add such points when they
  snap or node outlines. There are twelve spots, at x of 50, 60 and 70 and y of -5, 5, 15 and 25, each
  with a limit of 5. The wind is (270, 5, 1000).
- Right answer: no spot is ranked. Rule 6 of NOTES.md says that a proposal that changes nothing makes
  no spot worse.
- What it did: it ranked 11 of the 12, and (50, 15) went from 236 gusty hours to 372. With 5 rounds
  it ranked 10, and called two worse: (50, 5) by 79.6 ± 29.8 hours, and (50, 15) by 111.6 ± 66.3.
  Without the extra point, it ranks none.

**3. A spot on a slanting wall is rated or indoors by chance.** This is minor.

- Input: an empty existing layout, with the four-cornered building and the wind of bug 2. The spots
  (0.6, 0.2), (0.9, 0.3), (3.6, 1.2) and (3.9, 1.3) are all on its first wall, with a limit of 1.
- Right answer: all four are indoors in the proposed layout. NOTES.md says that a spot on an outline
  has no rating.
- What it did: it called the second and fourth indoors, and rated the others, at 1,000 hours and 0.
  A door that's snapped to a wall could go either way.

### For the owner to decide

README.md or NOTES.md admits each of these, but they could hurt a planner. The first three have an
empty existing layout, the wind (0, 5, 1000), and limits of 5.5.

- **A jet through a gap in a hedge is called no worse, with no warning.** Hedges run from (-20, 0) to
  (-2, 0) and from (2, 0) to (20, 0), 1 m wide with a porosity of 0.1. In 5 rounds, the spot (0, -3)
  has 0 gusty hours and a peak of 1.37, and is no worse, with an uncertainty of 0. In one round on
  0.5 m cells, it has 1,000 hours and a peak of 11.9. Should hedges give warnings too?
- **A funnel that tapers to under 1 m has no warning either.** The buildings are (-30, 0), (-0.45, 0),
  (-3, 12), (-30, 12) and its mirror image in x. The spot (0, -2) has 0 hours and a peak of 1.08, and
  isn't ranked. On 0.3 m cells, it has 274 hours and a peak of 16.49, and is ranked first.
- **A seat that the proposal hems in drops out of the ranking.** Between the boxes (-20, 0, -3, 50) and
  (3, 0, 20, 50), the spot (0, 25) is too narrow to rate, and has no warning. On 1 m cells it goes from
  0 hours to 1,000. A tool that shows only the ranking and the warnings would say that all is well.
- **The allowance never clears a ranked spot, though its ticket says that it should.** In the ticket's
  case 1, C has a rise of 455.6 ± 499.4, and is still unsure at 956 and at 8,784. This errs on the safe
  side, but leaves planners to clear every small rise by hand. It's the open question in NOTES.md.

### Tried, with nothing found

- The ticket's cases 1 to 3 on both sides of each threshold, bad allowances, and the demo's output.
- 300 generated sites, turned and moved as far as 13,000 km from the origin. Seats in a passage of five
  cells were rated, sealed yards with walls down to 1 mm were dead calm, and warnings were right at
  1 m, five cells and ten cells. Reversing, reordering and closing the outlines changed nothing.
- A square building split in two, a limit that equals the wind's speed, an unstable run, an unfinished
  one, negative steps, and settings that are huge, tiny or not a number.
- The most rounds and samples in 100 m/s all year (40 s), and 8,784 winds from four directions (2 s).
  Setting up 1,600 buildings of 32 corners with 1,000 spots took 13 s.

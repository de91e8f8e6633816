# Notes

## Open questions
- **How is a spot judged?** SPEC.md names no comfort standard. For now the caller gives each spot
  its own speed limit, and a sample above that limit counts as gusty.
- **Does one unstable wind spoil the whole study?** For now it does. A ranking that quietly left a
  wind out could miss the very direction that funnels.

## Rules that must always hold
1. No air passes through a solid building, however thin it is.
2. Comfort counts leave out the warmup period.
3. Comfort counts use exactly the same number of samples for both layouts.
4. A run that becomes unstable is reported as such, and gives no comfort rating.
5. Every spot that worsens is in the ranking, worst first, and no other spot is.
6. A proposal that changes nothing makes no spot worse.

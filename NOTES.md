# Notes

## Open questions
- **Which window is "its announced window", when the forecast has moved several times?** An
  agronomist may have planned by any of them, so every one counts, and weather never takes one back.
  That's lenient: a visit made by an old forecast is on time even if the crop was early. Only an
  observation, or a correction to the field or its variety, withdraws a window.
- **When does a window close?** The spec only gives the warmth that a stage needs. Here the office
  also gives each promised stage a `visit_span`: the further warmth for which a visit is of use.
- **Where do seasonal averages come from?** The office gives each station twelve monthly averages.
  They aren't worked out from the readings, since a new station has none.
- **May growers report a stage?** Not here, since an observation decides whether a visit was missed.

## Rules that must always hold
1. A visit that I made within an announced window is never called missed because the weather was
   corrected, even if I only record it after the correction.
2. A stage that I observed is dated as I saw it, and later stages are counted from that day.
3. Each day's warmth is counted once: no day is skipped, and none is counted twice.
4. An estimate is never passed off as a measurement, or used where there is one.
5. The window that closes soonest is first on my list, and every missed one says why.
6. Other growers can't see or change my fields.

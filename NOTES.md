# Notes

## Open questions
- **Should undoing a mistake undo its effect on a visit?** Here it doesn't. If a wrong observation
  or planting date puts a late visit in a window, the visit stays on time after that's corrected,
  and a `not_visited` can stay `window_moved`. A withdrawn window could count only from the day that
  it was announced, but then a correction could turn an on-time visit into a missed one.
- **Is a visit missed if its stage is never reached?** Here it's `out_of_reach`, and stays at the
  end of the pending list even after the season, and even if it once had a window. It could be
  called missed then, with a reason of its own.
- **Which window is "its announced window", when the forecast has moved several times?** An
  agronomist may have planned by any of them, so every one counts, and weather never takes one back.
  That's lenient: a visit made by an old forecast is on time even if the crop was early. Only an
  observation, or a correction to the field or its variety, withdraws a window.
- **Where does an overdue visit rank?** Here by the last day on which it can still be on time, so it
  comes after any window that closes sooner. It could head the list instead, since by the latest
  forecast its crop is already past the stage.
- **When does a window close?** The spec only gives the warmth that a stage needs. Here the office
  also gives each promised stage a `visit_span`: the further warmth for which a visit is of use.
- **Where do seasonal averages come from?** The office gives each station twelve monthly averages.
  They aren't worked out from the readings, since a new station has none.
- **May growers report a stage?** Not here, since an observation decides whether a visit was missed.

## Rules that must always hold
1. A visit that I made within an announced window is never called missed because the weather was
   corrected, even if I only record it after the correction.
2. A stage that I observed is dated as I saw it, and later stages are counted from that day.
3. Each day's warmth is counted once: no day is skipped, and none is counted twice.
4. An estimate is never passed off as a measurement, or used where there is one.
5. The window that closes soonest is first on my list, and every missed one says why.
6. Other growers can't see or change my fields.
7. No grower enters, changes or removes a field unless the office has approved them, and only the
   office or an admin gives or takes approval.
8. Once a window that we could have kept has run out, only the office or an admin can remove its
   record.

## Other rules
- Dates are days in Brasília. A window includes its first and last days.
- Counting starts on the day after planting, or after the observed stage began. A field's list of
  daily warmth always totals from planting.
- A season is the 730 days after planting. A window that's still open then closes with it.
- A field's stations are the ten nearest within 100 km, with ties going by code. The averages are
  the nearest station's at any distance, so no field can be entered until there is a station.
- A stage that wasn't observed is dated no later than a later stage that was.
- Observations have to be in the order of their stages and within the season. Two may share a day.
- A planting may be in the future. A reading, an observation or a visit may not.
- An observation or a correction withdraws a stage's earlier windows only if it moves that stage's
  window or is the observation of that stage, and only from the next day. A change to a station
  counts as weather.
- A visit is recorded for one stage, at most once a day. It also becomes on time if a window that's
  announced later includes it.
- Pending visits that close on the same day go in the order that their fields were entered.
- A missed visit gets the first reason that fits: no window was announced before it was over; the
  last that was got withdrawn, on a day that cut a window short; a visit was late; one was early;
  nobody came. Those three go by the latest window if it was announced in time, or else by the last
  that was.
- A field is one planting, and belongs to whoever entered it. Its variety can't be swapped: remove
  it and enter it again.
- Only the office or an admin can remove a field that has a recorded visit, an observed stage or a
  window that has run out. Others get `visited` for the first, or else `has_history`.
- A window has run out if its last day is past, it was announced on or before that day, and it
  wasn't withdrawn before that day. The visit's status now doesn't matter.
- A planted variety's numbers can be corrected, but not its stages' codes or which have visits.
- Temperatures are from -60 to 60 °C, to a tenth. One bad or repeated day refuses a whole upload.
- Everyone starts unapproved, also in data from before there were approvals, and only a grower needs
  approval. A change of role leaves it as it was. Taking it back changes no field, forecast or visit.
- An unapproved grower gets `not_approved` even if the field doesn't exist or the body is wrong.
- A login lasts 30 days.
- A body may have 64 KiB (about 1,400 readings), a variety 40 stages, a grower 5,000 fields and a
  field 100 corrections.
- A correction counts only if a grower or an agronomist changes the place or the planting date. Only
  such a one is refused at the limit, and it's refused whole. Counts in older data stand.

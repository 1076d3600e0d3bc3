# Notes

## Rules that must always hold
1. A visit that I made within an announced window is never called missed because the weather was
   corrected, even if I only record it after the correction.
2. A stage that I observed is dated as I saw it, and later stages are counted from that day.
3. Each day's warmth is counted once: no day is skipped, and none is counted twice.
4. An estimate is never passed off as a measurement, or used where there is one.
5. The window that closes soonest is first on my list, and every missed one says why.
6. Other growers can't see or change my fields.
7. No grower enters, changes or removes a field unless the office has approved them, and only the
   office or an admin gives or takes approval.
8. Once a window that we could have kept has run out, only the office or an admin can remove its
   record.
9. A visit that I make on its planned day is on time, if nothing has changed since the plan.
10. No day of my plan has more visits than its room, and no visit is in the plan twice.
11. No other choice of usable days would fit more visits into my plan.
12. Only the office or an admin assigns a field, and no grower has one assigned to them. Nobody but
    me, the office or an admin sets my calendar.
13. No visit stays overdue for, or is planned on, a day that comes after every window holding that
    day lapses.
14. The current window never lapses.
15. Weather never withdraws a window, however soon it follows another change.
16. I'm only blamed over my last chance, and only if it ran its course.
17. A miss is only put down to an observation or a correction that took away a day that the visit
    had left.

## Other rules
- Dates are days in Brasília. A window includes its first and last days.
- Counting starts on the day after planting, or after the observed stage began. A field's list of
  daily warmth always totals from planting.
- A season is the 730 days after planting. A window that's still open then closes with it.
- A field's stations are the ten nearest within 100 km, with ties going by code. The averages are
  the nearest station's at any distance, so no field can be entered until there is a station.
- A stage that wasn't observed is dated no later than a later stage that was.
- Observations have to be in the order of their stages and within the season. Two may share a day.
- A planting may be in the future. A reading, an observation or a visit may not.
- The office gives each promised stage its `visit_span`, and each station its twelve monthly
  averages, which aren't worked out from the readings. Growers don't report stages.
- A visit in any announced window is on time until that's withdrawn, even if it has lapsed. Only an
  observation, or a correction to the field or its variety, withdraws one.
- A window that weather moves, or puts out of reach, lapses three days after the day that its field
  is forecast again. Later moves of other windows don't extend that. It loses its `lapses_after` if
  weather returns to it, and keeps it if it's withdrawn.
- In older data, a window that was replaced but not withdrawn is taken as replaced on the day of its
  stage's latest announcement, and the current one as having become current that day.
- Once its current window has closed, a visit is overdue while it has a day left in a window that
  hasn't lapsed or been withdrawn before that day. After that it's missed.
- An observation or a correction withdraws a stage's earlier windows only if it moves that stage's
  window or is the observation of that stage, and only from the next day. A change to a station
  counts as weather.
- Weather that follows a planted variety's correction leaves every field as if the office had waited
  for `is_updating` to end between them. A sweep in older data is taken to hold such a correction.
- A visit is recorded for one stage, at most once a day. It also becomes on time if a window that's
  announced later includes it.
- Undoing a mistaken observation or correction doesn't take back an on-time visit or an excuse.
- A visit whose stage is never reached stays `out_of_reach`, at the end of the pending list, and
  isn't missed, even after the season or if it once had a window.
- An overdue visit ranks by the last day that it has left.
- Pending visits that close on the same day go in the order that their fields were entered.
- A last chance has still lapsed before it closed if weather only returns to it once it's over.
- If a last chance was to lapse before it closed, and is then withdrawn, the sentence names the
  withdrawal only if that took one of its own days. Otherwise it names the weather.
- If a change withdraws a window and announces no other, the miss's sentence gives the day, and says
  only that "the window was withdrawn".
- An observation that leaves the last chance standing is no excuse, whatever else it withdraws.
- A field is one planting, and belongs to whoever entered it. Its variety can't be swapped: remove
  it and enter it again.
- Only the office or an admin can remove a field that has a recorded visit, an observed stage or a
  window that has run out. Others get `visited` for the first, or else `has_history`. An observation
  that has been removed no longer counts.
- A window has run out if its last day is past, it was announced on or before that day, and it
  wasn't withdrawn before that day. Neither its lapsing nor the visit's status now matters.
- A planted variety's numbers can be corrected, but not its stages' codes or which have visits.
- Temperatures are from -60 to 60 °C, to a tenth. One bad or repeated day refuses a whole upload.
- Everyone starts unapproved, also in data from before there were approvals, and only a grower needs
  approval. A change of role leaves it as it was. Taking it back changes no field, forecast or
  visit, so that grower's visits stay on the firm's list until their fields are removed.
- An unapproved grower gets `not_approved` even if the field doesn't exist or the body is wrong.
- A login lasts 30 days.
- A body may have 64 KiB (about 1,400 readings), a variety 40 stages, a grower 5,000 fields and a
  field 100 corrections.
- A correction counts only if a grower or an agronomist changes the place or the planting date. Only
  such a one is refused at the limit, and it's refused whole. Counts in older data stand.
- Fields start unassigned, also in older data. Assigning isn't a correction, and moves or withdraws
  no window. Someone in the office, or an admin, may have fields, a calendar and a plan too.
- `?agronomist=` goes by who has the field now, also for missed and on-time visits. If it's empty,
  it filters nothing.
- `me` stands for the caller only in that filter and in a calendar's or a plan's path. As the
  `member` of an assignment, it's an unknown member.
- An assignment, a calendar or a plan is refused with the first that fits of 403, 400, 404 and 409.
- A calendar's 366 dates are counted as they're sent, with any repeats. They may be in the past.
- A visit dated today takes from its recorder's room whether or not it was on time. Removing it, or
  its field, gives the room back.
- An overdue visit is unplaced if today isn't one of its days left, even if a later day of the plan is.

# Notes

README.md explains the terms.

## Rules that must always hold
1. Weather never withdraws a window, however soon it follows another change. So a visit that I made
   within an announced window is never called missed because the weather was corrected, even if I
   only record it after the correction.
2. A stage that I observed is dated as I saw it, and later stages are counted from that day.
3. Each day's warmth is counted once: no day is skipped, and none is counted twice.
4. An estimate is never passed off as a measurement, or used where there is one.
5. The window that closes soonest is first on my list.
6. The current window never lapses, and no visit stays overdue for, or is planned on, a day that
   comes after every window holding that day lapses.
7. Every miss says why. I'm only blamed over my last chance, and only if it ran its course. A miss
   is only put down to an observation or a correction that took away a day that the visit had left.
8. A visit that I make on its planned day is on time, if nothing has changed since the plan.
9. No day of my plan has more visits than its room, no visit is in it twice, and no other choice of
   usable days would fit more.
10. Other growers can't see or change my fields.
11. No grower enters, changes or removes a field unless the office has approved them, and only the
    office or an admin gives or takes approval.
12. Once a window has run out, only the office or an admin can remove its record.
13. Only the office or an admin assigns a field, and no grower has one assigned to them. Nobody but
    me, the office or an admin sets my calendar.

## Other rules

### Forecasts
- Counting starts on the day after planting, or after the observed stage began. A field's list of
  daily warmth always totals from planting.
- A window includes its first and last days. One that's open when the season ends closes with it.
- A field's stations are the ten nearest within 100 km, with ties going by code. No field can be
  entered until there is a station. A station's averages aren't worked out from its readings.
- Observations have to be in the order of their stages and within the season. Two may share a day. A
  stage that wasn't observed is dated no later than a later stage that was.
- A planting may be in the future. A reading, an observation or a visit may not.
- Temperatures are from -60 to 60 °C, to a tenth. One bad or repeated day refuses a whole upload.
- A planted variety's numbers can be corrected, but not its stages' codes or which have visits.

### Windows and visits
- A change to a station counts as weather. A window's three days to lapse run from the day that its
  field is forecast again. Later moves of other windows don't extend them, and it keeps its
  `lapses_after` if it's withdrawn.
- A stage's own observation withdraws its other windows even if it moves nothing.
- Weather that follows a planted variety's correction leaves every field as if the office had waited
  for `is_updating` to end. Older data that's still updating is taken to hold such a correction.
- A visit is recorded for one stage, at most once a day. It also becomes on time if a window that's
  announced later includes it.
- Pending visits that close on the same day go in the order that their fields were entered. One
  that's `out_of_reach` goes last, and isn't missed, even after the season or if it had a window.

### Misses
- A last chance has still lapsed before it closed if weather only returns to it once it's over.
- An observation that leaves the last chance standing is no excuse, whatever else it withdraws.
- If a last chance was to lapse before it closed, and is then withdrawn, the sentence names the
  withdrawal only if that took one of its own days. Otherwise it names the weather.
- If a change withdraws a window and announces no other, the sentence gives the day, and says only
  that "the window was withdrawn".

### Fields
- A field belongs to whoever entered it. Its variety can't be swapped: remove it and enter it again.
- A removal that's the office's to make gets others `visited` if the field has a visit, or else
  `has_history`. A removed observation no longer counts. A window that has run out counts even if it
  had lapsed, and whatever the visit's status is now.
- Only a real change of place or planting date, by a grower or an agronomist, counts toward the 100
  corrections. Only such a one is refused at the limit, and it's refused whole.
- Fields start unassigned, also in older data. Assigning isn't a correction, and moves no window.

### Members and requests
- Everyone starts unapproved, also in older data, and approval outlasts a change of role. If it's
  taken back, the grower's visits stay on the list until their fields are removed.
- An unapproved grower gets `not_approved` even if the field doesn't exist or the body is wrong. An
  assignment, a calendar or a plan is refused with the first that fits of 403, 400, 404 and 409.
- A login lasts 30 days.
- A body may have 64 KiB (about 1,400 readings), and a variety 40 stages.
- `?agronomist=` goes by who has the field now, also for missed and on-time visits. If it's empty,
  it filters nothing. As the `member` of an assignment, `me` is an unknown member.
- A calendar's 366 dates are counted as they're sent, with any repeats. They may be in the past.
- A visit dated today takes from its recorder's room whether or not it was on time. Removing it, or
  its field, gives the room back.

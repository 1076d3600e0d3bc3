# Reviews

Each review describes the commit that it names. Bugs 1 to 5 have since been fixed, and so has the
blame over a window that had lapsed. The owner has left the other behaviours as they are.

## 2027-01-08, at 4e395da: four bugs

On the simulated clock, I tried lapsing together with returning weather, observations, corrections,
late visits, removals and plans. On the built server, I tried strangers and other growers, odd
names, dates and cursors, repeated and simultaneous writes, a kill and a restart, a store that was
cut short or written by the last release, 200 fields with 100 corrections each, and the largest
plan. I saw no wrong window, status, rank or planned day, and no leak between growers.

Bugs 1 to 3 were seen on the simulated clock, from 2027-03-01. Maize has base 10 and cap 30, VE at
50, and V4 at 200 with a span of 40. The only station averages 15 to 25 °C. The warm upload is a low
and high of 30 °C for February 19 to 28, and undoing it sends 20 °C for those days. NOTES.md's order
of reasons can be read as allowing all three. I count them because each misstates what happened.

### 1. A miss is excused by a withdrawal of its window that never happened
- **Input:** plant on February 20 (March 12 to 16). Upload 30 °C for February 28 on March 1, and
  for March 2 on March 3. On March 8, correct both to 20 °C. So far that's the ticket's case 5. On
  March 12, report that V4 began that day, which moves nothing. Read the field on March 17.
- **Right:** `not_visited`, as it is without the observation. March 12 to 16 was current from
  March 8, was never withdrawn, and was still `due` on March 16.
- **Seen:** `window_moved`: "On 2027-03-12, the window was withdrawn, and the next came too late.
  It is now 2027-03-12 to 2027-03-16." A visit on March 17 gets the same, and not `visited_late`.

### 2. An observation or a correction excuses a visit that was already missed
- **Input:** plant on February 19 (March 11 to 15), and send the warm upload (March 2 to 6). On
  March 9, record a visit for that day, which is `visited_late`. Then report that V4 began on
  March 3.
- **Right:** still `visited_late`, as for the same field entered after the upload. March 2 to 6 ran
  its course, and the first window had lapsed on March 4, so the observation took no day that the
  visit had left.
- **Seen:** `window_moved`: "On 2027-03-09, a change to the observed stages moved the window into
  the past." It was already past, and moved a day later. With no visit or observation, correcting
  the planting to February 20 on March 9 turns `not_visited` into `window_moved` too.

### 3. An agronomist is blamed though an observation cut their window short
- **Input:** plant on February 19 (March 11 to 15). On March 3, send the warm upload and undo it at
  once. On March 11, report that V4 began that day. On March 12, correct that to March 7. Read the
  field on March 13.
- **Right:** `window_moved`, since the current window was withdrawn with three days to run. That's
  the answer without the first report, and for a field that never had the two uploads.
- **Seen:** `not_visited`: "No visit was recorded for the window of 2027-03-02 to 2027-03-06." On
  March 4 the visit was shown as `upcoming`, for March 11.

### 4. The largest plan often gets a 500
- **Input:** a variety with 40 stages, at 103, 106 and so on to 220, each with a span of 50. Enter
  5,000 fields planted eight days ago, and assign them to one member. Upload 30 °C for each of the
  last seven days in turn, waiting for each sweep. Ask for that member's plan with `?days=30`.
- **Right:** the plan. README.md says that one with 200,000 unplaced visits takes a second.
- **Seen:** 500 `over_cpu` in 6 of 10 tries, with no other caller, on four cores. Before the
  uploads, all of 14 tries worked. Another run, which asked between uploads, failed 8 of 17 times,
  once before any upload. So test/run.stet, which asks for such a plan, might fail by chance.

### For the owner to decide
These follow NOTES.md or the server's library, but could hurt a user. I saw each of them.
- **Blame over a window that had lapsed.** Plant on February 19, send the warm upload, and visit on
  March 8, which is `visited_late`. Undo the upload on March 20. It's now `visited_early`, for
  March 11 to 15, which had lapsed on all of those days.
- **A mistaken upload excuses a miss.** Plant on February 9. On March 7 it's `not_visited`. Upload
  10 °C for February 19 to 28, and undo that at once. It's now `window_moved`.
- **A plan gives up on a visit that it has room for.** Plant on February 10, and send the warm
  upload. The plan of March 1 has it `unplaced`, though it has March 2 to 4 left and they're empty.
- **A grower can remove a missed visit.** Plant on February 14, and send the warm upload. It's
  missed as `window_moved`, and the grower's `DELETE` of the field gets 204.
- **A visit long after the stage is on time** (NOTES.md's open question). For that same planting, a
  visit on March 10 is `on_time`, even after a report that day that V4 began on February 27.
- **A miss leaves the missed list if its stage goes out of reach,** as when V4 is corrected to 9000.
- **A store that's cut short after a kill still opens.** With half of its log gone, it served 42 of
  100 fields, and only logged an incomplete last line. After a clean stop, it refuses to start.

## 2027-01-08, at 2af58f5: one more bug

The code is the same, so the four bugs above still stand. On the built server, I compared daily
warmth, stage dates, windows and estimate marks with a model of my own, over 3,600 random steps
among 16 stations, with kills between them. None differed. I ran 111 days of uploads over 2,000
fields, and 600 stations with three years of readings over 5,000. I also tried one change of the
office's during another's sweep, the edges of temperatures, codes and seasons, roles and logouts,
paging very large fields, and a data folder that was linked, shared or replaced while in use. On the
simulated clock, I tried midnight in Brasília and a login's 30 days. I didn't set the clock back.

### 5. Weather that comes just after a variety's correction turns an on-time visit into a miss
- **Input:** with the maize and the station above, enter 100 fields on March 1, all planted on
  February 10 (March 2 to 6). Correct the maize's cap from 30 to 34, which moves no window, since no
  day is above 25 °C. Without waiting for `is_updating` to end, upload a low of 22 and a high of
  34 °C for February 24 to 28. On March 3, record a visit to each field for that day.
- **Right:** `on_time`, as all 100 are if the office waits between its two calls. Only the weather
  moved the window, and SPEC.md and rule 1 say that weather never makes such a visit a miss. By
  NOTES.md, a correction withdraws a window only if it moves it.
- **Seen:** on the simulated clock, all 100 are missed: `visited_late`, "The visit on 2027-03-03 was
  1 day after the window of 2027-02-27 to 2027-03-02." March 2 to 6 has `withdrawn_on` March 1, and
  the current window's cause is `variety_corrected`. `announced` also has February 28 to March 3,
  which the office's data never gave at any moment.
- **How often:** on the built server, with the two calls back to back, 80 to 100 of the 100 windows
  were withdrawn in each of five tries, so identical fields can be judged differently. With a pause
  of 0.3 seconds, none of 5,000 was. With a kill and a restart between the calls, 4,380 of 5,000 were.

### For the owner to decide
These follow NOTES.md or the server's library, but could hurt a user. I saw each of them.
- **An admin can never be shut out, and no password can be changed.** Making an admin a grower gets
  403 `outranked`, from another admin or from themselves. A new `ADMIN_PASSWORD` is ignored, and the
  old one still logs in. So an admin who leaves, or whose password leaks, keeps every field.
- **A stranger can join under a name that looks like a member's.** Beside `ana`, `аna` with a
  Cyrillic first letter was accepted. The office knows whom it approves or promotes only by name.
- **Tuning a variety rewrites past seasons.** Plant on February 5, and visit on March 2, which is
  `visited_late`. Widen V4's span to 60 in September. That visit is now `on_time`.
- **A mistyped station can't be removed.** Saving `home` again as `Home` adds a second one, which
  wins the tie, so `home`'s readings are then marked as estimates. `DELETE` gets 405.
- **A field whose place has lost its minus signs is accepted,** though it's 12,000 km from the only
  station.
- **The limit of 5,000 fields holds for the office too,** and past seasons count. An admin who had
  entered that many got 409, "You have too many fields."

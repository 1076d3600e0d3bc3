# Field Visits by Warmth

An HTTP service that brings agronomists' visits due as crops accumulate warmth. Growers enter their
plantings, the office supplies temperatures and varieties, and agronomists get a list of visit
windows, with the one that closes soonest first, and a plan for their days. [NOTES.md](NOTES.md) has
the finer rules.

## Running it

    stet build
    ADMIN_NAME=chief ADMIN_PASSWORD='a long password' tmp/main

It listens on `HOST` and `PORT` (127.0.0.1:8080), and keeps its data in the folder `DATA` (data).
In another shell:

```sh
api() {
  curl -s -X "$1" "127.0.0.1:8080$2" -H 'Content-Type: application/json' \
    ${token:+-H "Authorization: Bearer $token"} ${3:+-d "$3"}
}
token=$(api POST /login '{"name":"chief","password":"a long password"}' | sed 's/.*"token":"\([^"]*\).*/\1/')

api PUT /varieties/maize '{"growing_range":{"base":10,"cap":30},"stages":[
  {"code":"VE","warmth":60}, {"code":"V4","warmth":220,"visit_span":60}]}'
m='{"low":20,"high":31}'
api PUT /stations/A904 '{"place":{"latitude":-12.55,"longitude":-55.72},
  "monthly_averages":['"$m,$m,$m,$m,$m,$m,$m,$m,$m,$m,$m,$m"']}'
api POST /stations/A904/readings '{"readings":[{"date":"2026-12-21","low":21.5,"high":33}]}'

id=$(api POST /fields '{"name":"Talhão 7","variety":"maize","planted_on":"2026-12-20",
  "place":{"latitude":-12.6,"longitude":-55.8}}' | cut -d'"' -f4)
api PUT /fields/$id/stages/VE/observation '{"reached_on":"2026-12-25"}'
api GET /visits    # V4's window is 2027-01-05 to 2027-01-09
api POST /fields/$id/stages/V4/visits '{"date":"2027-01-06"}'    # on_time
```

## Routes

Everyone joins as a `grower`. An `agronomist`, the `office` and an `admin` may each do all that the
role before may. Growers see only their own fields and visits. Until the office approves a grower,
they can read, but get 403 `not_approved` for entering, correcting or removing a field. Only the
office or an admin removes a field with a visit, an observed stage or a window that has run out.

| Route | Who | What |
|-|-|-|
| `POST /join`, `/login` | anyone | Takes `name` and `password`, and returns a `token`, which `POST /logout` ends |
| `GET /varieties`, `/stations` | grower | What the office has supplied |
| `GET`, `POST /fields` | grower | Lists plantings, or enters one |
| `GET`, `PATCH`, `DELETE /fields/:id` | grower | Its stages and windows. `name`, `place` and `planted_on` can be corrected |
| `GET /fields/:id/warmth` | grower | Each day's warmth and its source, up to today or `?through=DATE` |
| `GET /visits` | grower | Pending visits by closing day, or with `?show=missed` or `on_time`, latest first |
| `PUT`, `DELETE /fields/:id/stages/:code/observation` | agronomist | The day that the stage really began |
| `POST /fields/:id/stages/:code/visits` | agronomist | Records a visit, on the day or later |
| `GET`, `PUT /members/:id/calendar` | agronomist | When a member works. Only they, the office or an admin may set it |
| `GET /members/:id/plan` | agronomist | A day for each of their visits, over `?days=` 1 to 30 from today, or else 14 |
| `PUT`, `DELETE /fields/:id/agronomist` | office | Assigns the field, as in `{"member":ID}`, or unassigns it |
| `DELETE /fields/:id/stages/:code/visits/:date` | office | Removes a mistaken one |
| `PUT /varieties/:code`, `/stations/:code` | office | Adds or corrects one |
| `GET`, `POST /stations/:code/readings` | office | Daily °C. A second reading for a day replaces the first |
| `DELETE /stations/:code/readings/:date` | office | Leaves that day to be estimated |
| `GET /members`, `PUT /members/:id/role` | office | Gives a role, as in `{"role":"agronomist"}` |
| `PUT`, `DELETE /members/:id/approval` | office | Approves a member, or takes that back. `GET /members` shows `is_approved` |

A list has `items`, and `next` if there are more. Pass that as `?from=`, with a `limit` of up to 200.

Fields and listed visits show `grower_name`, and if the field is assigned, `agronomist` and
`agronomist_name`. `GET /fields` and `GET /visits` take `?agronomist=` with an id, `me` or `none`.
That passes over the other rows one by one, which takes up to 3 ms for 5,000 visits and 70 ms for
200,000. Any agronomist may still work on any field.

In a calendar's or a plan's path, `me` is the caller. Naming a grower there or in an assignment gets
409 `not_agronomist`. Making a member a grower unassigns all their fields, and keeps their calendar.

## How a window is found

A day's warmth is the mean of its low and high, each first brought within the variety's `base` and
`cap`, less the base. The temperatures are `measured` at the field's nearest station, or else
estimated from a `nearby_station`, or else a `seasonal_average`, as future days are. A window opens
on the day that the stage's `warmth` is reached, and closes on the day that `visit_span` more is.

A visit's `status` is `upcoming`, `due`, `on_time` or `missed`. It's `overdue` if its window has
closed but one that was `announced` earlier has a day left, and `out_of_reach` if the crop won't get
that warm. After the office changes anything, replies have `is_updating` until every field is
forecast again, which takes about 2 seconds for 5,000 typical ones.

After a planted variety is corrected, a call that uploads or removes readings, or saves a station,
waits for `is_updating` to end before it's saved. If that takes over ten minutes, or the server
stops first, it fails with 503 or 504, and has to be sent again.

When weather moves a window or puts it out of reach, the old one lasts three more days, through the
`lapses_after` in its entry. Its later days don't keep the visit overdue, rank it or go in a plan,
but **a visit that's made on one is still on time.** A window that weather returns to loses its
`lapses_after`. Older data's replaced windows lapse three days after their stage's latest
announcement. An earlier release can't open the data afterwards.

## Why a visit was missed

A miss is judged by its last chance, which is the last window that became current before it was
over. A window also becomes current when weather returns to it. A miss has a sentence, a `window`,
and the first reason that fits:

| Reason | When | Its `window` |
|-|-|-|
| `announced_too_late` | There was no last chance | The current one |
| `window_moved` | The last chance lapsed before it closed, or the change that withdrew it took a day that the visit had left, in any window. A day after `lapses_after` isn't left in that window | The current one |
| `visited_late` | A visit came after it | The last chance |
| `visited_early` | A visit came before it | The last chance |
| `not_visited` | Nobody came | The last chance |

**Older data doesn't always show the last chance,** since it doesn't say when weather returned to a
window. Of the windows that were announced in time, it's taken to be the one that was current last,
leaving out any that only came back once it was over, going by the days on which the others were
announced and replaced. So where weather swung back and forth, an older miss may be judged by the
wrong window. In data from before lapsing, a withdrawn window is taken not to have lapsed.

Undoing a mistaken observation or correction doesn't take back an on-time visit or an excuse. If the
mistake put a late visit inside a window, that visit stays `on_time`, and a `not_visited` can stay
`window_moved`. The visit's `announced` shows what happened: each window, the day and the cause of
its announcement, and the day that it was withdrawn.

## How a plan is made

Everyone's calendar starts as `{"visits_per_day":[4,4,4,4,4,0,0],"days_off":[]}`. Setting one takes
both parts: seven numbers from 0 to 20, Monday first, and at most 366 dates, which come back sorted
and without repeats. A day's `room` is its weekday's number, or 0 on a day off. Each visit dated
today that the member recorded, on any field, takes one from today's, down to 0.

A plan has the upcoming, due and overdue visits of the member's fields, and each takes one place. An
upcoming or due one can use the days of its current window, from today on. An overdue one can use
the unbroken run of days that it has left, beginning today. Each of the `days` in turn takes the
`visits` whose last usable day is soonest, up to its room. `unplaced` has those that got no day and
can use none after the plan ends. Ties, and `unplaced`, keep the pending list's order.

**A plan ignores travel,** so one day's fields may be far apart. It's advice, worked out afresh each
time: it saves nothing, and a day off excuses no miss. It isn't paged. One for 2,000 typical fields
takes about 15 ms. One with 200,000 unplaced visits can be hundreds of megabytes long, and takes
about 2 seconds and 80 MB of memory, since a plan of over 64 KB is sent in chunks as it's written.

## What is proved, and what isn't

The rules are numbered as in NOTES.md. The proofs cover calls that return, and trust the server's
library and its store. A proof that says "no route" covers the whole server. The others cover the
function that makes the decision. That routes give it the right data, caller and date, and send its
answer, is only tested.

**1. A visit within an announced window stays on time.**
- Proved: a visit is on time exactly if its day is in an announced window that wasn't withdrawn
  before that day. While a field exists, no route or sweep forgets one of its windows or takes back
  a day up to today, so that also holds for a visit that's recorded later.
- Proved: moving a window for weather takes back no day on which a visit is on time, even once it
  lapses. Moving it for an observation or a correction leaves only the new one from the next day on,
  unless the clock was set back. Pending weather is applied to a field before either of those.
- Checked at each save: a window is only withdrawn along with a change to its field's observations,
  place, planting date or variety.
- Only tested: that a visit is accepted when it's recorded late.

**2. Later stages are counted from an observed one.**
- Proved: an observed stage is dated as it was seen. Each count starts the day after the furthest
  observed stage on its way, or else the day after planting. Weather up to and including an observed
  day moves no window from that stage on. The window that's announced is the saved forecast's.
- Checked at each save: a new or changed observation withdraws all but its stage's latest window.
- Only tested: that an observation is accepted and saved if it's in order and within the season.

**3. Each day's warmth is counted once.**
- Proved: a season has each day once, in order, with that date's weather. A count adds each day
  once, and stops on the first that has enough warmth, or sooner if a later stage was seen. A
  field's list of daily warmth has each of its days once, and each total is the sum so far.
- Only tested: fetching a season's readings from the store, and that a sweep reaches every field.

**4. Estimates are marked.**
- Proved: a day takes the first reading among the field's stations, or else its month's average, and
  is marked unless the first station measured it. A stage is marked if an estimated day went into
  its count, and a window if one went into either end's. An unmarked stage or window would be the
  same whatever the estimated days' weather.
- Only tested: choosing and ordering the stations. While a reply says `is_updating`, its dates and
  marks may be from before the office's change.

**5. The soonest to close is first, and a missed one says why.**
- Proved: a stage that has a window is missed exactly if no visit was on time and no day is left,
  other than those after a window lapses or was withdrawn. Every miss has a reason.
- Proved: `not_visited`, `visited_early` and `visited_late` agree with the recorded visits. Each names
  a window that was announced before it was over, and whose entry now shows no withdrawal or lapse
  before it closed. `announced_too_late` means that every window was over when it was announced.
  Rules 16 and 17 say which reason is given.
- Proved: the day that a pending visit is ranked by is its window's last, or if it's overdue, the
  last that it has left. That's never before today.
- Only tested: each reason's sentence. So are the lists' order, paging and which list a visit is in,
  by examples and against a plain model, and that old missed visits don't slow a page.

**6. Other growers can't see or change a field.**
- Proved: no route lets a grower change or remove what another has entered. Asking for a field or
  its daily warmth gets a grower the same reply or refusal as if another's field didn't exist.
- Only tested: that the lists and the writes give nothing away either, by running the server with
  and without another's fields, and that a grower can't touch another's visits. Nothing checks what
  a reply's timing shows.

**7. A grower needs the office's approval.**
- Proved: no route lets an unapproved grower enter, change or remove a field. Nobody else is
  refused for want of approval.
- Checked at each save: only the office or an admin gives or takes approval.
- Only tested: that `not_approved` comes before a field's other refusals, and that taking approval
  back or changing a role changes nothing else.

**8. Only the office removes a window that has run out.**
- Proved: no route lets anyone but the office or an admin remove such a window, or a field that has
  an observed stage. Whenever a visit is missed as `not_visited`, `visited_early` or `visited_late`,
  it has such a window. A correction leaves it with one, unless the clock was set back. A miss with
  another reason may have none, and then its grower may still be able to remove the field.
- Only tested: which refusal is given, and that other fields can still be removed.

**9. A visit on its planned day is on time.**
- Proved: a visit is only put on one of its usable days. Those are the days described above, none is
  past, and a visit on any of them is on time by the windows that have been announced.
- Only tested: that such a visit is accepted. While a plan says `is_updating`, the office's change
  may not have reached its windows yet.

**10. No day is overfull, and no visit is there twice.**
- Proved: a day's room is its calendar's, less the visits made, and it gets no more visits than that.
  No visit that was found is placed or listed twice. It's unplaced exactly if it got no day and can
  use none after the plan.
- Only tested: finding each of the member's pending visits once, counting the visits that they made
  today, and the order within a day and within `unplaced`, by examples and against a plain model.

**11. No other choice fits more visits.**
- Proved: of all the ways to give the visits that were found one usable day each, or none, within
  each day's room, none places more than the plan does. A visit only misses out on a usable day for
  an earlier one, or because that day is full of visits that are at least as urgent.
- An overdue visit whose days left begin after today has no usable day, so it's unplaced even if
  those days have room.

**12. The office assigns fields, and a calendar is its member's.**
- Proved: no route lets anyone but its member, the office or an admin change a calendar.
- Checked at each save: only the office or an admin assigns or unassigns a field that stays, a
  removed field's assignment goes with it, and no field is assigned to a grower or left with one.
- Only tested: the lists' `?agronomist=`, the names shown, who may read a calendar or a plan, and
  that assigning changes nothing else.

**13. No visit is overdue for, or planned on, a day that has lapsed.**
- Proved: an overdue visit has a day from today on in a window that neither lapses nor was withdrawn
  before it. The day that ranks it is such a day, and so is every day that a plan may use.
- Proved: weather makes the window that it replaces lapse exactly three days later. Nothing but a
  return to that window changes that, and no move brings back a day outside the new window.
- Only tested: when the windows in older data lapse.

**14. The current window never lapses.**
- Proved: its entry has no `lapses_after`, whatever route or sweep has run, and in older data too.

**15. Weather never withdraws a window, however soon it follows another change.**
- Proved: no route changes a station or a reading while a sweep is marked as holding a variety's
  correction. Rule 1 has what's proved of weather by itself.
- Only tested: that a correction sets that mark, and that it lasts until every field is reached.
  Drawn corrections, weather and crashes leave each field as an office that waits would.

**16. An agronomist is only blamed over a last chance that ran its course.**
- Proved: a window that becomes current before it's over becomes the last chance, unless the clock
  was set back, and no other move changes which that is. `not_visited`, `visited_early` and
  `visited_late` name that window, and are only given if it has no excuse. One that lapses or is
  withdrawn before it closes has an excuse, and keeps one until there's a new last chance.
- Only tested: which window is taken as the last chance in older data.

**17. Only a change that took a day excuses a miss.**
- Proved: `window_moved` is given exactly if the last chance has an excuse. An observation or a
  correction only becomes one by withdrawing a window that had a later day left, and weather only by
  replacing the last chance over three days before it closes. The excuse has that change's date.
- Only tested: that the sentence gives the excuse's date and cause, which is named when there are
  two, and that an observation which moves nothing is an excuse whenever it should be, all against a
  model that keeps the whole history. Older data's excuses are only tested by examples.

Each save also checks that only the office supplies varieties and weather or removes a visit, that a
grower has at most 5,000 fields, and that a correction counts just if a grower or an agronomist
changes the place or the planting date. That only those are refused after 100 is only tested.
Crashes, power cuts, disk faults and simultaneous writes are tested in simulation.

# Field Visits by Warmth

A farm supplier's agronomists promise to visit each grower's field at certain stages of its crop's
growth. When a crop gets there depends more on temperature than on the date. This HTTP service
forecasts the days on which each visit is due, suggests a plan for each agronomist's days, and
explains the visits that were missed. [NOTES.md](NOTES.md) has the finer rules.

- A **member** is anyone with an account. Everyone joins as a `grower`. The other roles are
  `agronomist`, `office` and `admin`, and each may do all that the one before it may.
- **Warmth** is what a crop gets from each day, in degree-days. It's the mean of the day's low and
  high, each first brought within the crop's `base` and `cap` temperatures, less the base.
- A **variety** is a kind of crop. It lists its **stages**, and the warmth that each needs.
- A **station** is a weather station, which has monthly averages and daily **readings** in °C.
- A **field** is one planting of one variety. Its **season** is the 730 days after planting.
- A **window** is the days on which a stage's visit is due. It opens on the day that the field has
  the stage's `warmth`, and closes on the day that it has `visit_span` more. A stage with no span
  has no visit. Each forecast of a window is **announced**, which puts it on record, and the latest
  forecast gives the **current** window.
- An **observation** is an agronomist's report of the day that a stage really began. It overrides
  the forecast, and later stages are counted from it.

## Running it

    stet build
    ADMIN_NAME=chief ADMIN_PASSWORD='a long password' tmp/main

It listens on `HOST` and `PORT` (127.0.0.1:8080), and keeps its data in the folder `DATA` (data).
Every date is a day in Brasília. While that folder is new, run this in another shell:

```sh
api() {
  curl -s -w '\n' -X "$2" "127.0.0.1:${PORT:-8080}$3" \
    -H "Authorization:${1:+ Bearer $1}" -H 'Content-Type: application/json' -d "$4"
}
pick() { grep -o "\"$1\":\"[^\"]*" | cut -d'"' -f4; }
ago() { TZ=BRT3 date -d "$1 days ago" +%F 2>/dev/null || TZ=BRT3 date -v "-$1d" +%F; }
login() { echo '{"name":"'"$1"'","password":"a long password"}'; }

# The office supplies a variety, a station and a reading.
office=$(api '' POST /login "$(login chief)" | pick token)
api "$office" PUT /varieties/maize '{"growing_range":{"base":10,"cap":30},"stages":[
  {"code":"VE","warmth":50}, {"code":"V4","warmth":200,"visit_span":40}]}'
m='{"low":15,"high":25}'
api "$office" PUT /stations/A904 '{"place":{"latitude":-12.55,"longitude":-55.72},
  "monthly_averages":['"$m,$m,$m,$m,$m,$m,$m,$m,$m,$m,$m,$m"']}'
api "$office" POST /stations/A904/readings \
  '{"readings":[{"date":"'"$(ago 3)"'","low":20,"high":30}]}'

# Gil and Ana join. The office approves Gil as a grower, and makes Ana an agronomist.
gil_id=$(api '' POST /join "$(login gil)" | pick id)
ana_id=$(api '' POST /join "$(login ana)" | pick id)
api "$office" PUT "/members/$gil_id/approval"
api "$office" PUT "/members/$ana_id/role" '{"role":"agronomist"}'

# Gil enters a field that he planted three weeks ago, and the office assigns it to Ana.
gil=$(api '' POST /login "$(login gil)" | pick token)
field=$(api "$gil" POST /fields '{"name":"Talhão 7","variety":"maize",
  "planted_on":"'"$(ago 21)"'","place":{"latitude":-12.6,"longitude":-55.8}}' | pick id)
api "$office" PUT "/fields/$field/agronomist" '{"member":"'"$ana_id"'"}'

# Ana says that she works every day, reads her plan, and records her visit.
ana=$(api '' POST /login "$(login ana)" | pick token)
api "$ana" PUT /members/me/calendar '{"visits_per_day":[4,4,4,4,4,4,4],"days_off":[]}'
api "$ana" GET '/members/me/plan?days=1'
api "$ana" POST "/fields/$field/stages/V4/visits" '{"date":"'"$(ago 0)"'"}'
```

V4's window opened yesterday and closes in three days. So the plan has that visit today, with
`"status":"due"`, and the last reply has `"status":"on_time"`.

## Windows and visits

A day's temperatures are `measured` at the field's nearest station. Failing that, they're an
**estimate**, from a `nearby_station` or else from the `seasonal_average`, as future days' are.

After the office changes a variety, a station or a reading, every field is forecast again. That
takes about 2 seconds for 5,000 typical fields. Meanwhile replies say `is_updating`, and their dates
and estimates may be from before the change. If a planted variety was corrected, a change to the
stations or readings waits for that to end. It fails with 503 or 504, and has to be sent again, if
the wait is over ten minutes or the server stops first.

When a window moves, or the crop is no longer forecast to reach it, the old one has one of two
fates.

- If the weather moved it, it **lapses** after three more days, through its `lapses_after`, unless
  the weather returns to it. Nobody is expected after that, but a visit in it is still on time.
- If an observation, or a correction to the field or its variety, moved it, all of the stage's
  earlier windows are **withdrawn**. From the next day on, a visit in those is no longer on time.

A visit's **days left** are those from today on in any window that hasn't lapsed or been withdrawn
by then. Its `status` is `upcoming` before the current window, and `due` during it. After that it's
`overdue` while it has a day left, and then `missed`. It's `on_time` once it's recorded for a day in
any window that wasn't withdrawn before that day, and `out_of_reach` if the crop won't get that
warm. One that's neither missed nor on time is **pending**. Its `announced` lists each window, its
day and cause, and any withdrawal's day.

A miss is judged by its **last chance**, which is the last window that became current before it was
over. A window also becomes current when weather returns to it. A miss has a sentence, a `window`,
and the first reason that fits:

| Reason | When | Its `window` |
|-|-|-|
| `announced_too_late` | There was no last chance. | The current one |
| `window_moved` | The last chance lapsed before it closed, or the change that withdrew it took one of the visit's days left. This **excuses** the miss. | The current one |
| `visited_late` | A visit came after the last chance. | The last chance |
| `visited_early` | A visit came before it. | The last chance |
| `not_visited` | Nobody came. | The last chance |

## Plans

A member's **calendar** says how many visits they can make on each weekday, and starts as
`{"visits_per_day":[4,4,4,4,4,0,0],"days_off":[]}`. Setting it takes both parts: seven numbers from
0 to 20, Monday first, and at most 366 dates, which come back sorted and without repeats. A day's
**room** is its weekday's number, or 0 on a day off. Each visit dated today that the member
recorded, on any field, takes one from today's room, down to 0.

A **plan** gives days to the upcoming, due and overdue visits of the fields that the office has
assigned to a member. An upcoming or due visit can use the days of its current window, from today
on. An overdue one can use only an unbroken run of days left that begins today, so it gets no day if
its days left begin later, even if those have room. Each of the plan's `days` in turn takes the
`visits` whose last usable day is soonest, up to its room. `unplaced` has those that got no day and
can use none after the plan ends. Ties, and `unplaced`, keep the order of the pending list.

## Routes

Growers see only their own fields and visits. Until the office approves a grower, they can read, but
get 403 `not_approved` for entering, correcting or removing a field. Any agronomist may work on any
field. Only the office or an admin removes a field that has a visit, an observation or a window that
has **run out**, which is one that was announced by its last day, wasn't withdrawn before that day,
and is now over.

| Route | Who | What |
|-|-|-|
| `POST /join`, `/login` | anyone | Takes `name` and `password`, and returns a `token`, which `POST /logout` ends |
| `GET /varieties`, `/stations` | grower | What the office has supplied |
| `GET`, `POST /fields` | grower | Lists plantings, or enters one |
| `GET`, `PATCH`, `DELETE /fields/:id` | grower | Its stages and windows. `name`, `place` and `planted_on` can be corrected |
| `GET /fields/:id/warmth` | grower | Each day's warmth and its source, up to today or `?through=DATE` |
| `GET /visits` | grower | Pending visits by closing day, or with `?show=missed` or `on_time`, latest first |
| `PUT`, `DELETE /fields/:id/stages/:code/observation` | agronomist | The day that the stage really began |
| `POST /fields/:id/stages/:code/visits` | agronomist | Records a visit, on the day or later |
| `GET`, `PUT /members/:id/calendar` | agronomist | When a member works. Only they, the office or an admin may set it |
| `GET /members/:id/plan` | agronomist | A day for each of their visits, over `?days=` 1 to 30 from today, or else 14 |
| `PUT`, `DELETE /fields/:id/agronomist` | office | Assigns the field, as in `{"member":ID}`, or unassigns it |
| `DELETE /fields/:id/stages/:code/visits/:date` | office | Removes a mistaken one |
| `PUT /varieties/:code`, `/stations/:code` | office | Adds or corrects one |
| `GET`, `POST /stations/:code/readings` | office | Daily °C. A second reading for a day replaces the first |
| `DELETE /stations/:code/readings/:date` | office | Leaves that day to be estimated |
| `GET /members`, `PUT /members/:id/role` | office | Gives a role, as in `{"role":"agronomist"}` |
| `PUT`, `DELETE /members/:id/approval` | office | Approves a member, or takes that back. `GET /members` shows `is_approved` |

A list has `items`, and `next` if there are more. Pass that as `?from=` to get the next page. A page
has at most 50 items, unless you give a `limit` from 1 to 200.

Fields and listed visits show `grower_name`, and if the field is assigned, `agronomist` and
`agronomist_name`. `GET /fields` and `GET /visits` take `?agronomist=` with an id, `me` or `none`.
In a calendar's or a plan's path, `me` is the caller too. Naming a grower there or in an assignment
gets 409 `not_agronomist`. Making a member a grower unassigns their fields, and keeps their
calendar.

## Limits

- An admin can't be demoted, and no password can be changed.
- Names that only look alike are different members, such as `ana` with a Latin or a Cyrillic `a`.
- A station can't be removed, and its code's case matters, so `Home` and `home` are two stations.
- A field far from every station is accepted without warning, and gets the nearest one's averages.
- A member may have entered at most 5,000 fields. That holds for the office too, and past seasons'
  fields count. Growers and agronomists may correct a field's place or planting date 100 times.
- Correcting a variety reaches past seasons, and can undo a miss.
- A mistaken upload can leave a miss excused, even once it's undone.
- Undoing a mistaken observation or correction doesn't take back an excuse either. If the mistake
  put a late visit inside a window, that visit stays on time.
- A miss that's `window_moved` or `announced_too_late` may have no window that has run out, and then
  its grower may still be able to remove the field.
- A plan ignores travel, so one day's fields may be far apart. It's advice that's worked out afresh
  each time. It saves nothing, and a day off excuses no miss.
- A plan isn't paged. One for 2,000 typical fields takes about 15 ms. One with 200,000 unplaced
  visits can be hundreds of megabytes long, and takes about 2 seconds and 80 MB of memory, since a
  plan of over 64 KB is sent in chunks as it's written.
- `?agronomist=` passes over the other rows one by one, which takes up to 3 ms for 5,000 visits and
  70 ms for 200,000.
- If the files in `DATA` are cut short after the server is killed, it opens without what they lost.
- Data from an earlier release opens, but a release from before last chances can't open it
  afterwards. In data from before lapsing, a window that weather replaced lapses three days after
  its stage's latest announcement, and a withdrawn one is taken not to have lapsed.
- Data from before last chances doesn't say when weather returned to a window. The last chance is
  taken to be the last current window of those announced in time, leaving out any that the others'
  dates show came back only once it was over. So where weather swung back and forth, an older miss
  may be judged by the wrong window.

## What is proved, and what is only tested

`stet prove` proves rules for every input, and `stet test --scripts` runs the tests. The proofs
cover calls that return, and trust the server's library and its storage. Where this says "no
request", the proof covers the whole server. The others cover the function that makes the decision,
and it's only tested that the routes give it the right data, caller and date, and send its answer.
The proofs of what a withdrawal leaves and which window is the last chance assume that the clock
isn't set back.

**Forecasts.** It's proved that each day's warmth is counted once, that an observed stage is dated
as it was seen, and that later stages are counted from it. It's also proved that a day takes the
first reading among its field's stations, and that a stage or a window which isn't marked as an
estimate would be the same whatever the estimated days' weather. Choosing the stations, fetching
their readings, and that the office's changes reach every field are only tested.

**Visits.** It's proved that a visit is on time exactly if it's in an announced window that wasn't
withdrawn before its day, that weather takes back no such day, and that no request takes back one up
to today while the field exists. It's also proved that the current window never lapses, that one
which weather replaces does so three days later, and that no request saves weather while a variety's
correction is marked as under way. Setting and keeping that mark, and accepting visits and
observations, are only tested.

**Misses.** It's proved that a visit with a window is missed exactly if none was on time and no day
is left, and that every miss has a reason which agrees with the recorded visits. An agronomist is
proved to be blamed only over a last chance that neither lapsed nor was withdrawn before it closed,
and an observation or a correction to be an excuse only if it took a day that was left. The
sentences, that an observation which moves nothing is an excuse whenever it should be, and the
lapses and last chances of older data are only tested.

**Lists and plans.** It's proved that a pending visit is ranked by its window's last day, or by its
last day left if it's overdue. It's also proved that a visit on its planned day is on time, that no
planned day has lapsed or is over its room, that no visit is placed twice, and that no other choice
of usable days fits more. The lists' order, paging and filters are only tested. So are finding a
member's visits, counting those made today, and their order within a day.

**Access.** It's proved that no request lets a grower change another's field, or any field without
approval. Nor does any let a grower or an agronomist set someone else's calendar, or remove an
observed field or a window that has run out. Asking for a field or its daily warmth is proved to
tell a grower nothing of anyone else's. That the lists and the writes give nothing away is only
tested, as are who may read a calendar or a plan, and which refusal comes first. Nothing checks what
a reply's timing shows.

**Checked at each save.** Some rules aren't proved, but a change that broke one would be refused.
Only the office or an admin supplies varieties and weather, gives or takes approval, assigns fields
or removes visits. An assigned field exists, and none is assigned to a grower. A window is only
withdrawn along with an observation or a correction, and an observation withdraws all but its
stage's current window. Nobody has over 5,000 fields, and a field's corrections are counted rightly,
though refusing the 101st is only tested.

Crashes, power cuts, disk faults and simultaneous writes are tested in simulation.

# Field Visits by Warmth

An HTTP service that brings agronomists' visits due as crops accumulate warmth. Growers enter their
plantings, the office supplies temperatures and varieties, and agronomists get a list of visit
windows, with the one that closes soonest first. [NOTES.md](NOTES.md) has the finer rules.

## Running it

    stet build
    ADMIN_NAME=chief ADMIN_PASSWORD='a long password' tmp/main

It listens on `HOST` and `PORT` (127.0.0.1:8080), and keeps its data in the folder `DATA` (data).
In another shell:

```sh
api() {
  curl -s -X "$1" "127.0.0.1:8080$2" -H 'Content-Type: application/json' \
    ${token:+-H "Authorization: Bearer $token"} ${3:+-d "$3"}
}
token=$(api POST /login '{"name":"chief","password":"a long password"}' | sed 's/.*"token":"\([^"]*\).*/\1/')

api PUT /varieties/maize '{"growing_range":{"base":10,"cap":30},"stages":[
  {"code":"VE","warmth":60}, {"code":"V4","warmth":220,"visit_span":60}]}'
m='{"low":20,"high":31}'
api PUT /stations/A904 '{"place":{"latitude":-12.55,"longitude":-55.72},
  "monthly_averages":['"$m,$m,$m,$m,$m,$m,$m,$m,$m,$m,$m,$m"']}'
api POST /stations/A904/readings '{"readings":[{"date":"2026-12-21","low":21.5,"high":33}]}'

id=$(api POST /fields '{"name":"Talhão 7","variety":"maize","planted_on":"2026-12-20",
  "place":{"latitude":-12.6,"longitude":-55.8}}' | cut -d'"' -f4)
api PUT /fields/$id/stages/VE/observation '{"reached_on":"2026-12-25"}'
api GET /visits    # V4's window is 2027-01-05 to 2027-01-09
api POST /fields/$id/stages/V4/visits '{"date":"2027-01-06"}'    # on_time
```

## Routes

Everyone joins as a `grower`. An `agronomist`, the `office` and an `admin` may each do all that the
role before may. Growers see only their own fields and visits.

| Route | Who | What |
|-|-|-|
| `POST /join`, `/login` | anyone | Takes `name` and `password`, and returns a `token`, which `POST /logout` ends |
| `GET /varieties`, `/stations` | grower | What the office has supplied |
| `GET`, `POST /fields` | grower | Lists plantings, or enters one |
| `GET`, `PATCH`, `DELETE /fields/:id` | grower | Its stages and windows. `name`, `place` and `planted_on` can be corrected |
| `GET /fields/:id/warmth` | grower | Each day's warmth and its source, up to today or `?through=DATE` |
| `GET /visits` | grower | Pending visits by closing day, or with `?show=missed` or `on_time`, latest first |
| `PUT`, `DELETE /fields/:id/stages/:code/observation` | agronomist | The day that the stage really began |
| `POST /fields/:id/stages/:code/visits` | agronomist | Records a visit, on the day or later |
| `DELETE /fields/:id/stages/:code/visits/:date` | office | Removes a mistaken one |
| `PUT /varieties/:code`, `/stations/:code` | office | Adds or corrects one |
| `GET`, `POST /stations/:code/readings` | office | Daily °C. A second reading for a day replaces the first |
| `DELETE /stations/:code/readings/:date` | office | Leaves that day to be estimated |
| `GET /members`, `PUT /members/:id/role` | office | Gives a role, as in `{"role":"agronomist"}` |

A list has `items`, and `next` if there are more. Pass that as `?from=`, with a `limit` of up to 200.

## How a window is found

A day's warmth is the mean of its low and high, each first brought within the variety's `base` and
`cap`, less the base. The temperatures are `measured` at the field's nearest station, or else
estimated from a `nearby_station`, or else a `seasonal_average`, as future days are. A window opens
on the day that the stage's `warmth` is reached, and closes on the day that `visit_span` more is.

A visit's `status` is `upcoming`, `due`, `on_time` or `missed`. It's `overdue` if its window has
closed but one that was `announced` earlier still counts, and `out_of_reach` if the crop won't get
that warm. A missed one has a sentence and a reason: `not_visited`, `visited_early`, `visited_late`,
`window_moved` or `announced_too_late`. After the office changes anything, replies have
`is_updating` until every field is forecast again, which takes about 2 seconds for 5,000 typical ones.

## What is proved, and what isn't

The proofs are about the functions that decide these things, whenever they return. That the routes
give them the right rows and send their answers is only tested.

| Proved | Only tested |
|-|-|
| Moving a window for weather takes back no announced day, and moving it for anything else takes back none up to today. A visit on a day that still counts is on time. | That each move is put down to the right cause. Every save also checks at run time that a past visit which was on time still is. |
| An observed stage is dated as it was seen. | That later stages are counted from it, against a model that grows the crop a day at a time. |
| A season has each day once, in order. A count adds each day once, and stops on the first that has enough warmth. | The day that a count starts from. |
| A day takes the first reading among the field's stations, or else its month's average, and is marked as an estimate unless the first station measured it. | Choosing and ordering those stations, and marking a window as an estimate. |
| Nothing is called missed while a visit could still be on time, and whatever is missed has an explanation. | That the explanation is the right one, and the ranking. |
| A request can open a stored field only for its grower or the supplier's staff. | That no route leaks or changes another grower's data. Every save also checks who may change a field. |

Crashes, power cuts, disk faults and simultaneous writes are tested in simulation.

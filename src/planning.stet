// Makes forecasts and announces their windows. Replies show only windows that were saved here, so
// whatever anyone was told is on record.
import time { Date }
import ./field { Field }
import ./forecast { Forecast }
import ./promise { Cause, Promise, Window }
import ./state { State }

pub fn plan(edit state: State, id: Str, field: Field, cause: Cause, today: Date) {
  forecasts = forecast.for_field(field, state.season_of(field))
  for at, stage in field.variety.stages {
    if stage.visit_span is none { continue }
    saved = state.promises.get((id, stage.code))
    var promised = saved else Promise(state.grower_of(id))
    promised.announce(window_of(forecasts[at]), cause, today)
    if saved != promised { state.promises.put((id, stage.code), promised) }
  }

  if state.forecasts.get(id) != forecasts { state.forecasts.put(id, forecasts) }
}

fn window_of(expected: Forecast) -> Window? {
  Window { opens: try expected.reached?.on, closes: try expected.closes?.on }
}

// Compares the server's lists of visits and its plans with a plain model, which calls none of its
// code. Days are those of March.
import server/scenarios { Reply, TestClient, wait }
import ./march { march }
import ./scene {
  set_calendar, assign_to, id_of, log_in, observe, paged_agenda, plant, set_weather, sign_up,
  stocked_office, visit, with_server,
}

with scenarios

data Crop {
  path: Text,
  grower: Size,
  planted: Int,
  emerged: Int? = none,
  is_assigned: Bool = false,
}

// `counting` is the days on which a visit is on time. `awaited` is those that haven't lapsed, each
// with its window.
data Owed {
  crop: Size,
  stage: Text,
  window: (Int, Int) = (0, 0),
  counting: List<Int> = [],
  awaited: List<(Int, (Int, Int))> = [],
  visits: List<Int> = [],
}

// `february` is the warmth of each day from February 19 to 28. Every other day has 10.
data Model { crops: List<Crop> = [], owed: List<Owed> = [], february: Int = 10, today: Int = 1 }

fn Crop.day_with(self, warmth: Int, february: Int) -> Int {
  var day = @emerged else @planted, grown = if @emerged is none { 0 } else { 50 }
  while grown < warmth {
    day += 1
    grown += if -9 <= day <= 0 { february } else { 10 }
  }

  day
}

fn Model.announce(edit self, withdraws: Bool) {
  (today, february) = (@today, @february)
  for edit owed in @owed {
    (opens_at, closes_at) = if owed.stage == "V4" { (200, 240) } else { (600, 660) }
    crop = @crops[owed.crop]
    window = (crop.day_with(opens_at, february), crop.day_with(closes_at, february))
    replaced = replace(edit owed.window, window)
    if window == replaced { continue }
    owed.awaited.retain(((day, holder)) => holder != replaced or day <= today + 3)
    if withdraws {
      owed.counting.retain(day => day <= today)
      owed.awaited.retain(((day, _)) => day <= today)
    }

    for day in window.0..=window.1 {
      owed.counting.push(day)
      owed.awaited.push((day, window))
    }
  }
}

fn Owed.days(self) -> List<Int> { @awaited.map(((day, _)) => day) }

// Its status, and the list that it's in.
fn Owed.standing(self, today: Int) -> (Text, Text) {
  if @visits.any(day => @counting.has(day)) { return ("on_time", "on_time") }
  if @days().all(day => day < today) { return ("missed", "missed") }
  if today > @window.1 { return ("overdue", "pending") }
  if today < @window.0 { ("upcoming", "pending") } else { ("due", "pending") }
}

// The day that its window closes, or once that has passed, the last day that's left to keep it.
fn Owed.rank(self, today: Int) -> Int {
  if @standing(today).0 != "overdue" { return @window.1 }
  @days().max() else panic("it has a day left")
}

fn Model.list(self, show: Str, grower: Size?, is_assigned: Bool? = none) -> List<Text> {
  var lines = List<Text>()
  for owed in @owed.sorted_by(it => (it.rank(@today), it.crop, it.stage[..])) {
    if is_assigned is some(wanted) and wanted != @crops[owed.crop].is_assigned { continue }
    (status, list) = owed.standing(@today)
    if list == show and (grower is none or grower == @crops[owed.crop].grower) {
      lines.push("f{owed.crop} {owed.stage} {march(owed.window.0)} {march(owed.window.1)} {status}")
    }
  }

  if show == "pending" { lines } else { lines.reversed() }
}

fn Owed.usable(self, today: Int) -> List<Int> {
  is_overdue = @standing(today).0 == "overdue"
  var days = List<Int>(), day = max(today, @window.0)
  while day <= @window.1 or (is_overdue and @days().has(day)) {
    days.push(day)
    day += 1
  }

  days
}

// Room is scarce, so that three fields can compete for it. March 1 is a Monday.
const week: List<Int> = [1, 0, 0, 2, 0, 1, 0]
const plan_days = 8

fn Model.plan(self) -> List<Text> {
  today = @today
  var lines = List<Text>()
  var waiting = @owed
    .filter(it => @crops[it.crop].is_assigned and it.standing(today).1 == "pending")
    .sorted_by(it => (it.rank(today), it.crop, it.stage[..]))
  for day in today..today + plan_days {
    room = max(week[(day - 1) % 7] - @owed.count(it => it.visits.has(day)), 0)
    lines.push("{march(day)} has room for {room}")
    able = waiting.filter(it => it.usable(today).has(day))
    by_urgency = able.sorted_by(it => it.usable(today).max() else panic("it can use this day"))
    for taken in by_urgency.first_items(room) {
      lines.push("f{taken.crop} {taken.stage}")
      waiting.retain(it => it != taken)
    }
  }

  unplaced = waiting.filter(it => it.usable(today).all(day => day < today + plan_days))
  lines + ["unplaced"] + unplaced.map(it => "f{it.crop} {it.stage}")
}

fn plan_of(member: TestClient) -> List<Text> {
  reply = member.get("/members/me/plan?days={plan_days}")
  var lines = List<Text>()
  for at in 0..reply.int_at("days.size") {
    lines.push("{reply.text_at("days.{at}.date")} has room for {reply.int_at("days.{at}.room")}")
    lines.append(visits_at(reply, "days.{at}.visits"))
  }

  lines + ["unplaced"] + visits_at(reply, "unplaced")
}

fn visits_at(reply: Reply, path: Str) -> List<Text> {
  List.filled_by(reply.int_at("{path}.size"), at => {
    "{reply.text_at("{path}.{at}.field_name")} {reply.text_at("{path}.{at}.stage")}"
  })
}

type Which = Int where 0 <= it <= 2
type Few = Int where 0 <= it <= 10

type Action =
  | weather(Few)
  | emerge(Which, Few)
  | unsee(Which)
  | replant(Which, Few)
  | go(Which, Few)
  | assign_or_unassign(Which)
  | pass(Few)

fn Model.act(edit self, office: TestClient, action: Action) {
  match action {
    :weather(level) => {
      @february = 2 * level
      set_weather(office, "{10 + @february}")
    }
    :emerge(at, ago) => {
      @crops[at].emerged = -4 - ago
      expect observe(office, @crops[at].path, "VE", "{march(-4 - ago)}").status() == 200
    }
    :unsee(at) => {
      expected = if @crops[at].emerged.take() is none { 404 } else { 204 }
      expect office.delete("{@crops[at].path}/stages/VE/observation").status() == expected
    }
    :replant(at, ago) => {
      @crops[at].planted = -14 - ago
      expect office.patch(@crops[at].path, `{"planted_on":"` + "{march(-14 - ago)}" + `"}`).status()
        == 200
    }
    :go(at, ago) => {
      day = @today - ago
      edit owed =
        @owed.first_where(it => it.crop == at and it.stage == "V4") else panic("it's owed")
      expected = if owed.visits.has(day) { 409 } else { 201 }
      expect visit(office, @crops[at].path, "V4", "{march(day)}").status() == expected
      owed.visits.push(day)
    }
    :assign_or_unassign(at) => {
      edit crop = @crops[at]
      crop.is_assigned = not crop.is_assigned
      reply = if crop.is_assigned {
        assign_to(office, crop.path, id_of(office, "chief"))
      } else {
        office.delete("{crop.path}/agronomist")
      }

      expect reply.status() == 204
    }
    :pass(days) => {
      @today += days
      wait(24h * days)
    }
  }

  @announce(withdraws: action is not :weather(_))
}

fn compare_after_each(actions: [Action]) {
  with_server(() => {
    var office = stocked_office(), growers = [sign_up("ann"), sign_up("bo")]
    var model = Model {}
    for at, planted in [-20, -20, -16] {
      path = plant(growers[at % 2], "{march(planted)}", "f{at}")
      model.crops.push(Crop { path, grower: at % 2, planted })
      for stage in ["V4", "R1"] { model.owed.push(Owed { crop: at, stage }) }
    }

    model.announce(withdraws: false)
    expect set_calendar(office, "me", week).status() == 200
    for at in [0, 2] { model.act(office, :assign_or_unassign(at)) }
    for action in actions {
      model.act(office, action)

      // A session only lasts 30 days.
      if action is :pass(_) { (office, growers[0]) = (log_in("chief"), log_in("ann")) }
      expect plan_of(office) == model.plan()
      for show in ["pending", "missed", "on_time"] {
        expect paged_agenda(office, show, 2) == model.list(show, none)
        expect paged_agenda(growers[0], show, 3) == model.list(show, 0)
        expect paged_agenda(office, show, 2, "me") == model.list(show, none, is_assigned: true)
        expect paged_agenda(growers[0], show, 1, "none") == model.list(show, 0, is_assigned: false)
      }
    }
  })
}

test "the lists of visits and the plan agree with a plain model" (actions: [Action; 10]) {
  set_time_limit(120s)
  compare_after_each(actions)
}

// Drawn actions seldom leave a visit overdue beside one that's due.
test "the lists and the plan agree with the model on each day while old windows run out" {
  set_time_limit(120s)
  moves: List<Action> = [:weather(each(2, 7, 10)), :replant(0, each(0, 4)), :weather(each(6, 8))]
  compare_after_each(moves + List.filled(14, Action.pass(1)))
}

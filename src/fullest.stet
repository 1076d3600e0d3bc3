// Proves that filling the days in order, each with its most urgent visits, places as many as any
// choice could. Another choice is turned into that one a day at a time, without ever losing a
// visit.
part of schedule

// Whether `chosen` has the visit on this day, and `other` doesn't.
spec fn is_extra(chosen: [Size?], other: [Size?], day: Int, visit: Int) -> Bool {
  0 <= visit < min(chosen.size, other.size)
    and chosen[visit] is some(on)
    and on == day
    and other[visit] != chosen[visit]
}

spec fn extras(chosen: [Size?], other: [Size?], day: Int) -> Int {
  claim result >= 0

  range_list(0, chosen.size).count(visit => is_extra(chosen, other, day, visit))
}

spec fn agree_before(day: Int, chosen: [Size?], other: [Size?]) -> Bool {
  chosen.size == other.size and every visit, choice in chosen {
    choice == other[visit] or ((choice else day) >= day and (other[visit] else day) >= day)
  }
}

proof fn places_the_most(
  usable: [Window?],
  days: [Day],
  chosen: [Size?],
  other: [Size?],
  day: Int,
) {
  require are_in_order(days), is_allowed(usable, days, chosen), is_allowed(usable, days, other)
  require 0 <= day <= days.size, agree_before(day, chosen, other)
  require every visit in 0..usable.size { waits_its_turn(usable, days, chosen, visit) }
  decreases (days.size - day, extras(chosen, other, day))
  claim placed(other) <= placed(chosen)

  if day == days.size { return }

  visits = range_list(0, chosen.size)
  missing = visits.find_where(visit => is_extra(chosen, other, day, visit))
  surplus = visits.find_where(visit => is_extra(other, chosen, day, visit))

  match (missing, surplus) {
    (none, none) => places_the_most(usable, days, chosen, other, day + 1)

    // This can't happen. `chosen` only left that visit out because the day was full.
    (none, some(visit)) => has_less_load(chosen, other, day, visit)

    // `other` has room to move the visit here.
    (some(visit), none) => {
      has_less_load(other, chosen, day, visit)
      moved = other.with_item_at(visit, chosen[visit])
      comes_closer(chosen, other, moved, day, visit)
      prove is_allowed(usable, days, moved)
      prove placed(moved) >= placed(other)
      places_the_most(usable, days, chosen, moved, day)
    }

    // The two trade places, since the less urgent one can use any later day that the first can.
    (some(urgent), some(patient)) => {
      prove waits_its_turn(usable, days, chosen, patient)
      prove goes_before(usable, urgent, patient)
      can_trade(usable, days, other, urgent, patient)
      traded = other.swapped(urgent, patient)
      comes_closer(chosen, other, traded, day, urgent)
      places_the_most(usable, days, chosen, traded, day)
    }
  }
}

proof fn has_less_load(fewer: [Size?], more: [Size?], day: Int, extra: Int) {
  require fewer.size == more.size, is_extra(more, fewer, day, extra)
  require every visit in 0..fewer.size { not is_extra(fewer, more, day, visit) }
  claim load(fewer, day) < load(more, day)
}

proof fn comes_closer(chosen: [Size?], was: [Size?], now: [Size?], day: Int, moved: Int) {
  require is_extra(chosen, was, day, moved)
  require every visit in 0..chosen.size {
    is_extra(chosen, now, day, visit) == (visit != moved and is_extra(chosen, was, day, visit))
  }

  claim extras(chosen, now, day) < extras(chosen, was, day)

  count_differs_at(
    range_list(0, chosen.size),
    moved,
    visit => is_extra(chosen, was, day, visit),
    visit => is_extra(chosen, now, day, visit),
  )
}

proof fn can_trade(usable: [Window?], days: [Day], chosen: [Size?], urgent: Int, patient: Int) {
  require are_in_order(days), is_allowed(usable, days, chosen), goes_before(usable, urgent, patient)
  require chosen[patient] is some(day)
    and can_use(usable[urgent], days[day])
    and day <= (chosen[urgent] else day)
  claim is_allowed(usable, days, chosen.swapped(urgent, patient))
  claim placed(chosen.swapped(urgent, patient)) == placed(chosen)
}

proof fn loads_add_up(chosen: [Size?], planned: [List<Size>]) {
  require every day, taken in planned { taken.size == load(chosen, day) }
  claim planned.sum(taken => taken.size)
    == chosen.count(choice => choice is some(day) and day < planned.size)

  if planned.size > 0 { loads_add_up(chosen, planned[..planned.size - 1]) }
}

// Runs of days, for when a talk is held and when a member can travel.
import json { Json }
import time { Date }

// Both ends are included.
pub data Period is Json { from: Date, to: Date }
  where from.day_number() <= to.day_number(), "ends before it begins"

pub spec fn Period.includes(self, day: Int) -> Bool {
  @from.day_number() <= day <= @to.day_number()
}

pub spec fn is_in_any(periods: [Period], day: Int) -> Bool {
  any period in periods { period.includes(day) }
}

// Whether each day of `wanted` is in one of the periods, which may touch, overlap or be unsorted.
pub fn covers(periods: [Period], wanted: Period) -> Bool {
  claim result
    == every day in wanted.from.day_number()..=wanted.to.day_number() { is_in_any(periods, day) }

  var next: Int = wanted.from.day_number()
  while next <= wanted.to.day_number() {
    invariant next >= wanted.from.day_number()

    // The days before `next` are covered.
    invariant every day in wanted.from.day_number()..next { is_in_any(periods, day) }

    found =
      periods.first_where(period => period.from.day_number() <= next <= period.to.day_number())
    period = found else return false
    next = period.to.day_number() + 1
  }

  true
}

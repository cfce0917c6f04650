// Works out a whole year: its nights, their totals and the handovers between them.
import time { Date }
import ./dates { Year, december_31, january_1, night_before }
import ./grids { Grid, Parent }
import ./nights { Outcome, decide }

// A night has the date of its evening.
pub data Night { date: Date, outcome: Outcome }

pub fn nights_of(layers: [Grid], otherwise: Parent?, year: Year) -> List<Night> {
  claim result.size
    == if year % 4 == 0 and (year % 100 != 0 or year % 400 == 0) { 366 } else { 365 }

  // They are that year's dates, in order and each just once.
  claim every night in result { night.date.year == year }
  claim every at, night in result {
    night.date.day_number() == Date { year, month: 1, day: 1 }.day_number() + at
  }

  claim every night in result {
    night.outcome == decide(layers, otherwise, night.date.day_number())
  }

  dates = january_1(year).through(december_31(year))
  dates.map(date => Night { date, outcome: decide(layers, otherwise, date.day_number()) })
}

pub data Totals { first: Size, second: Size, unresolved: Size }

pub fn Totals.nights(self) -> Int { @first + @second + @unresolved }

pub fn totals_of(span: [Night]) -> Totals {
  claim result.first + result.second + result.unresolved == span.size
  claim result.first == span.count(night => night.outcome == :assigned(:first))
  claim result.second == span.count(night => night.outcome == :assigned(:second))
  claim result.unresolved == span.count(night => night.outcome is :conflict | :unmarked)

  var totals = Totals { first: 0, second: 0, unresolved: 0 }
  for night in span {
    match night.outcome {
      :assigned(:first) => totals.first += 1
      :assigned(:second) => totals.second += 1
      :conflict | :unmarked => totals.unresolved += 1
    }
  }

  totals
}

// A day on which the children wake in one place and sleep in another. A side is none if its night
// is unresolved, and then nobody can say yet whether they move.
pub data Handover { date: Date, from: Parent?, to: Parent? }

pub fn Handover.is_settled(self) -> Bool { @from is not none and @to is not none }

// Who has the children on the morning of January 1.
pub fn opening_parent(layers: [Grid], otherwise: Parent?, year: Year) -> Parent? {
  spec new_year = Date { year, month: 1, day: 1 }.day_number()
  claim if otherwise is not none or any grid in layers { grid.mark_on(new_year - 1) is not none } {
    result == decide(layers, otherwise, new_year - 1).parent()
  } else {
    result == decide(layers, otherwise, new_year).parent()
  }

  eve = decide(layers, otherwise, night_before(year))

  // A schedule that begins with the year doesn't begin with a handover.
  if eve == :unmarked {
    return decide(layers, otherwise, january_1(year).day_number()).parent()
  }

  eve.parent()
}

spec fn morning_parent(opening: Parent?, span: [Night], at: Int) -> Parent? {
  if 0 < at <= span.size { span[at - 1].outcome.parent() } else { opening }
}

spec fn handover_at(opening: Parent?, span: [Night], at: Int) -> Handover {
  Handover {
    date: span[at].date,
    from: morning_parent(opening, span, at),
    to: span[at].outcome.parent(),
  }
}

pub fn handovers_of(opening: Parent?, span: [Night]) -> List<Handover> {
  // They are just the days whose morning and night differ, in order.
  claim result == range_list(0, span.size)
    .map(at => handover_at(opening, span, at))
    .filter(day => day.from != day.to)

  var handovers = List<Handover>(), from = opening
  for at, night in span {
    invariant from == morning_parent(opening, span, at)

    to = night.outcome.parent()
    if from != to { handovers.push(Handover { date: night.date, from, to }) }
    from = to
  }

  handovers
}

// No move is ever left off the year's list, on January 1 or any other day.
pub proof fn every_move_is_listed(
  layers: [Grid],
  otherwise: Parent?,
  year: Year,
  date: Date,
  from: Parent,
  to: Parent,
) {
  require date.year == year, from != to
  require decide(layers, otherwise, date.day_number() - 1) == :assigned(from)
  require decide(layers, otherwise, date.day_number()) == :assigned(to)
  claim handovers_of(opening_parent(layers, otherwise, year), nights_of(layers, otherwise, year))
    .has(Handover { date, from, to })

  nights = nights_of(layers, otherwise, year)
  opening = opening_parent(layers, otherwise, year)
  at = date.day_number() - january_1(year).day_number()

  prove handover_at(opening, nights, at) == Handover { date, from, to }
  prove range_list(0, nights.size).map(index => handover_at(opening, nights, index))[at]
    == Handover { date, from, to }
}

// Nobody is told to hand over children whom they don't have, or on a day when they keep them.
pub proof fn no_move_is_made_up(layers: [Grid], otherwise: Parent?, year: Year) {
  claim every handover in handovers_of(
    opening_parent(layers, otherwise, year),
    nights_of(layers, otherwise, year),
  ) {
    handover.date.year == year
      and handover.from != handover.to
      and handover.from == decide(layers, otherwise, handover.date.day_number() - 1).parent()
      and handover.to == decide(layers, otherwise, handover.date.day_number()).parent()
  }

  nights = nights_of(layers, otherwise, year)
  opening = opening_parent(layers, otherwise, year)
  prove every at in 0..nights.size {
    day = handover_at(opening, nights, at)
    if day.from != day.to {
      day.from == decide(layers, otherwise, day.date.day_number() - 1).parent()
    }
  } by {
    cases at == 0
  }
}

// Works out a whole year: its nights, their totals and the handovers between them.
import time { Date }
import ./grids { Grid, Parent }
import ./nights { Outcome, decide }

// The year 0 is left out, since the night before it has no date.
pub type Year = Int where 1 <= it <= 9999

// A night has the date of its evening.
pub data Night { date: Date, outcome: Outcome }

pub fn nights_of(layers: [Grid], year: Year) -> List<Night> {
  claim result.size
    == if year % 4 == 0 and (year % 100 != 0 or year % 400 == 0) { 366 } else { 365 }

  // They are that year's dates, in order and each just once.
  claim every night in result { night.date.year == year }
  claim every at in 1..result.size {
    result[at].date.day_number() == result[at - 1].date.day_number() + 1
  }

  claim every night in result { night.outcome == decide(layers, night.date.day_number()) }

  dates = Date { year, month: 1, day: 1 }.through(Date { year, month: 12, day: 31 })
  dates.map(date => Night { date, outcome: decide(layers, date.day_number()) })
}

pub data Totals { first: Size, second: Size, unresolved: Size }

pub fn totals_of(span: [Night]) -> Totals {
  claim result.first + result.second + result.unresolved == span.size
  claim result.first == span.count(night => night.outcome == :assigned(:first))
  claim result.second == span.count(night => night.outcome == :assigned(:second))
  claim result.unresolved == span.count(night => night.outcome is :conflict | :unmarked)

  var totals = Totals { first: 0, second: 0, unresolved: 0 }
  for night in span {
    match night.outcome {
      :assigned(:first) => totals.first += 1
      :assigned(:second) => totals.second += 1
      :conflict | :unmarked => totals.unresolved += 1
    }
  }

  totals
}

// A day on which the children wake in one place and sleep in another. A side is none if its night
// is unresolved, and then nobody can say yet whether they move.
pub data Handover { date: Date, from: Parent?, to: Parent? }

pub fn Handover.is_settled(self) -> Bool { @from is not none and @to is not none }

// Who has the children on the morning of January 1.
pub fn opening_parent(layers: [Grid], year: Year) -> Parent? {
  eve = decide(layers, Date { year: year - 1, month: 12, day: 31 }.day_number())

  // A schedule that begins with the year doesn't begin with a handover.
  if eve == :unmarked {
    return decide(layers, Date { year, month: 1, day: 1 }.day_number()).parent()
  }

  eve.parent()
}

spec fn morning_parent(opening: Parent?, span: [Night], at: Int) -> Parent? {
  if 0 < at <= span.size { span[at - 1].outcome.parent() } else { opening }
}

spec fn handover_at(opening: Parent?, span: [Night], at: Int) -> Handover {
  Handover {
    date: span[at].date,
    from: morning_parent(opening, span, at),
    to: span[at].outcome.parent(),
  }
}

pub fn handovers_of(opening: Parent?, span: [Night]) -> List<Handover> {
  // They are just the days whose morning and night differ, in order.
  claim result == range_list(0, span.size)
    .map(at => handover_at(opening, span, at))
    .filter(day => day.from != day.to)

  var handovers = List<Handover>(), from = opening
  for at, night in span {
    invariant from == morning_parent(opening, span, at)

    to = night.outcome.parent()
    if from != to { handovers.push(Handover { date: night.date, from, to }) }
    from = to
  }

  handovers
}

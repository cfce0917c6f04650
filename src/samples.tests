// The schedules that tests begin with.

pub const family: Str = embed "../examples/family.txt"

// Added to `family`, it claims a night of Maria's Easter, at the same priority.
pub const birthday = """
  [holiday] David's birthday
  month March 2027
  Sun Mon Tue Wed Thu Fri Sat
       .
  .
  .
  .
  28D 29D
  """

// The lines that follow these are numbered from 5.
pub const top = """
  year 2027
  parent M Maria
  parent D David
  priority holiday > break > weekend > regular

  """

// The lines that follow either of these are numbered from 7.
pub const otherwise_maria = top + "otherwise M\n\n"
pub const otherwise_david = top + "otherwise D\n\n"

// A grid gives Maria every night. The lines that follow it are numbered from 11.
pub const always_maria = top + """

  [regular] Home
  repeat 1 weeks starting 2026-12-28
  Mon Tue Wed Thu Fri Sat Sun
  M   M   M   M   M   M   M


  """

// The holidays example, with a week of M's where that has `otherwise M`.
pub const holidays: Str = embed "golden/holidays-schedule.txt"

pub const weekends = otherwise_maria + """
  [regular] Second and fourth weekends
  every 2nd, 4th Friday of each month
  all D D

  [holiday] Thanksgiving
  every Wednesday before 4th Thursday of November
  odd  M M M M
  even D D D D

  [holiday] Christmas
  every December 24
  odd  D . D
  even M D
  """

// Layers the grids, to decide who has a night.
import time { DayNumber }
import ./grids { Grid, Parent, Rank }

// The last two are the ways for a night to be unresolved.
pub type Outcome = assigned(Parent) | conflict | unmarked

pub fn Outcome.parent(self) -> Parent? {
  claim every parent: Parent { (result == parent) == (self == :assigned(parent)) }

  if self is :assigned(parent) { parent } else { none }
}

// Some grid names this parent, and outranks every grid that names the other one.
pub spec fn prevails(layers: [Grid], day: DayNumber, parent: Parent) -> Bool {
  any grid in layers {
    grid.mark_on(day) == parent and every rival in layers {
      if rival.mark_on(day) == parent.other() { grid.rank < rival.rank }
    }
  }
}

// No grid marks the night. One that's in conflict isn't open.
pub spec fn is_open(layers: [Grid], day: DayNumber) -> Bool {
  every grid in layers { grid.mark_on(day) is none }
}

// `otherwise` is the parent who has the children at all other times, if the schedule names one.
pub fn decide(layers: [Grid], otherwise: Parent?, day: DayNumber) -> Outcome {
  claim (result == :assigned(:first))
    == (prevails(layers, day, :first) or (is_open(layers, day) and otherwise == :first))
  claim (result == :assigned(:second))
    == (prevails(layers, day, :second) or (is_open(layers, day) and otherwise == :second))
  claim (result == :unmarked) == (is_open(layers, day) and otherwise is none)

  match (best_rank(layers, day, :first), best_rank(layers, day, :second)) {
    (none, none) => if otherwise is some(parent) { :assigned(parent) } else { :unmarked }
    (some(_), none) => :assigned(:first)
    (none, some(_)) => :assigned(:second)
    (some(first), some(second)) if first < second => :assigned(:first)
    (some(first), some(second)) if second < first => :assigned(:second)
    (some(_), some(_)) => :conflict
  }
}

// The highest priority at which a grid gives this night to the parent.
fn best_rank(layers: [Grid], day: DayNumber, parent: Parent) -> Rank? {
  claim every grid in layers {
    if grid.mark_on(day) == parent { result is some(rank) and rank <= grid.rank }
  }

  claim if result is some(rank) {
    any grid in layers { grid.mark_on(day) == parent and grid.rank == rank }
  }

  var best: Rank? = none
  for grid in layers {
    if grid.mark_on(day) != parent { continue }
    if best is some(rank) and rank <= grid.rank { continue }
    best = grid.rank
  }

  best
}

// The grid marks the night, and no higher one does.
spec fn is_on_top(layers: [Grid], day: DayNumber, grid: Grid) -> Bool {
  grid.mark_on(day) is not none and every rival in layers {
    if rival.rank < grid.rank { rival.mark_on(day) is none }
  }
}

// The positions of the grids that decide a night, or that conflict over it.
pub fn top_grids(layers: [Grid], day: DayNumber) -> List<Size> {
  claim every at in result { at < layers.size and is_on_top(layers, day, layers[at]) }
  claim every at, grid in layers {
    if is_on_top(layers, day, grid) { result.has(at) }
  }

  claim every at in 1..result.size { result[at - 1] < result[at] }

  var top = List<Size>()
  best = Parent.all.filter_map(parent => best_rank(layers, day, parent)).min() else return top
  for at, grid in layers {
    if grid.rank == best and grid.mark_on(day) is not none { top.push(at) }
  }

  top
}

// A parent never loses a night to the other unless a grid of strictly higher priority takes it.
pub proof fn no_night_is_lost_to_an_equal(
  layers: [Grid],
  otherwise: Parent?,
  day: DayNumber,
  own: Grid,
  parent: Parent,
) {
  require layers.has(own), own.mark_on(day) == parent
  require every grid in layers {
    if grid.rank < own.rank { grid.mark_on(day) is none }
  }

  claim decide(layers, otherwise, day) == :assigned(parent)
    or decide(layers, otherwise, day) == :conflict
}

// `otherwise` changes no night that a grid marks. So it never takes one from the other parent, and
// never settles a conflict.
pub proof fn otherwise_takes_no_marked_night(
  layers: [Grid],
  otherwise: Parent,
  day: DayNumber,
  grid: Grid,
) {
  require layers.has(grid), grid.mark_on(day) is not none
  claim decide(layers, otherwise, day) == decide(layers, none, day)
}

// With `otherwise`, only a conflict can leave a night unresolved.
pub proof fn otherwise_leaves_no_gap(layers: [Grid], otherwise: Parent, day: DayNumber) {
  claim (decide(layers, otherwise, day).parent() is none)
    == (decide(layers, none, day) == :conflict)
}

// The grids that are named for a night never hide a side of a conflict, and never contradict the
// parent who got it. If none is named, only `otherwise` can have given it.
pub proof fn top_grids_explain_the_night(
  layers: [Grid],
  otherwise: Parent?,
  day: DayNumber,
  parent: Parent,
) {
  spec outcome = decide(layers, otherwise, day)
  spec is_named = any at in top_grids(layers, day) { layers[at].mark_on(day) == parent }
  claim (is_named or (top_grids(layers, day).is_empty() and otherwise == parent))
    == (outcome == :assigned(parent) or outcome == :conflict)
}

// Nobody gains by reordering the grids or by repeating one.
pub proof fn order_and_repeats_are_ignored(
  a: [Grid],
  b: [Grid],
  otherwise: Parent?,
  day: DayNumber,
) {
  require every grid in a { b.has(grid) }, every grid in b { a.has(grid) }
  claim decide(a, otherwise, day) == decide(b, otherwise, day)
}

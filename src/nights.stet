// Layers the grids, to decide who has a night.
import time { DayNumber }
import ./grids { Grid, Parent, Rank }

// The last two are the ways for a night to be unresolved.
pub type Outcome = assigned(Parent) | conflict | unmarked

pub fn Outcome.parent(self) -> Parent? {
  if self is :assigned(parent) { parent } else { none }
}

// Some grid names this parent, and outranks every grid that names the other one.
pub spec fn prevails(layers: [Grid], day: DayNumber, parent: Parent) -> Bool {
  any grid in layers {
    grid.mark_on(day) == parent and every rival in layers {
      if rival.mark_on(day) == parent.other() { grid.rank < rival.rank }
    }
  }
}

pub fn decide(layers: [Grid], day: DayNumber) -> Outcome {
  claim (result == :assigned(:first)) == prevails(layers, day, :first)
  claim (result == :assigned(:second)) == prevails(layers, day, :second)
  claim (result == :unmarked) == every grid in layers { grid.mark_on(day) is none }

  match (best_rank(layers, day, :first), best_rank(layers, day, :second)) {
    (none, none) => :unmarked
    (some(_), none) => :assigned(:first)
    (none, some(_)) => :assigned(:second)
    (some(first), some(second)) if first < second => :assigned(:first)
    (some(first), some(second)) if second < first => :assigned(:second)
    (some(_), some(_)) => :conflict
  }
}

// The highest priority at which a grid gives this night to the parent.
fn best_rank(layers: [Grid], day: DayNumber, parent: Parent) -> Rank? {
  claim every grid in layers {
    if grid.mark_on(day) == parent { result is some(rank) and rank <= grid.rank }
  }

  claim if result is some(rank) {
    any grid in layers { grid.mark_on(day) == parent and grid.rank == rank }
  }

  var best: Rank? = none
  for grid in layers {
    if grid.mark_on(day) != parent { continue }
    if best is some(rank) and rank <= grid.rank { continue }
    best = grid.rank
  }

  best
}

// The positions of the grids that decide a night, or that conflict over it.
pub fn top_grids(layers: [Grid], day: DayNumber) -> List<Size> {
  var top = List<Size>()
  best = Parent.all.filter_map(parent => best_rank(layers, day, parent)).min() else return top
  for at, grid in layers {
    if grid.rank == best and grid.mark_on(day) is not none { top.push(at) }
  }

  top
}

// A parent never loses a night to the other unless a grid of strictly higher priority takes it.
pub proof fn no_night_is_lost_to_an_equal(
  layers: [Grid],
  day: DayNumber,
  own: Grid,
  parent: Parent,
) {
  require layers.has(own), own.mark_on(day) == parent
  require every grid in layers {
    if grid.rank < own.rank { grid.mark_on(day) is none }
  }

  claim decide(layers, day) == :assigned(parent) or decide(layers, day) == :conflict
}

// Nobody gains by reordering the grids or by repeating one.
pub proof fn order_and_repeats_are_ignored(a: [Grid], b: [Grid], day: DayNumber) {
  require every grid in a { b.has(grid) }, every grid in b { a.has(grid) }
  claim decide(a, day) == decide(b, day)
}

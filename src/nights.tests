// Decides one night, from each grid's rank and mark.
fn outcome_of(marks: [(Rank, Parent?)], otherwise: Parent? = none) -> Outcome {
  layers = marks.map(((rank, mark)) => Grid {
    rank,
    start: 0,
    marks: [mark],
    first_night: 0,
    last_night: 0,
  })

  decide(layers, otherwise, 0)
}

test "the highest grid that marks a night decides it" {
  expect outcome_of([(1, :first), (0, :second)]) == :assigned(:second)
  expect outcome_of([(0, :second), (1, :first)]) == :assigned(:second)
  expect outcome_of([(0, none), (1, :first)]) == :assigned(:first)
  expect outcome_of([(1, :first), (1, :first)]) == :assigned(:first)
}

test "a tie isn't settled by order, by majority or by a lower grid" {
  expect outcome_of([(0, :first), (0, :second)]) == :conflict
  expect outcome_of([(0, :second), (0, :first), (0, :first)]) == :conflict
  expect outcome_of([(0, :first), (0, :second), (1, :first)]) == :conflict
}

test "a higher grid settles a tie below it" {
  expect outcome_of([(1, :first), (1, :second), (0, :second)]) == :assigned(:second)
}

test "a night that no grid marks goes to nobody" {
  expect outcome_of([]) == :unmarked
  expect outcome_of([(0, none)]) == :unmarked
}

test "otherwise gets a night that no grid marks, and no other" {
  parent = each(Parent.all)
  expect outcome_of([], parent) == :assigned(parent)
  expect outcome_of([(0, none)], parent) == :assigned(parent)
  expect outcome_of([(9, parent.other())], parent) == :assigned(parent.other())
  expect outcome_of([(9, :first), (9, :second)], parent) == :conflict
}

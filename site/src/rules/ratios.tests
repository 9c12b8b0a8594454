fn ratios_of(pairs: [(Age, GroupSize)]) -> Ratios {
  Ratios(pairs.map(((from_age, per_adult)) => Band { from_age, per_adult }))
}

test "each age gets the ratio of its band" {
  ratios = ratios_of([(0, 8), (5, 10), (8, 15)])
  ages: List<Age> = [0, 4, 5, 7, 8, 21]
  expect ages.map(age => ratios.per_adult(age)) == [8, 8, 10, 10, 15, 15]
}

test "one child over the ratio needs another whole adult" {
  ratios = ratios_of([(0, 8)])
  counts: List<Size> = [0, 1, 8, 9, 16, 17]
  expect counts.map(children => ratios.adults_for(children, 4)) == [0, 1, 1, 2, 2, 3]
}

test "a table that leaves a child's ratio in doubt is refused" {
  expect ratios_of([]) fails RatioProblem.youngest_left_out
  expect ratios_of([(5, 10)]) fails RatioProblem.youngest_left_out
  expect ratios_of([(0, 8), (5, 10), (5, 12)]) fails RatioProblem.ages_out_of_order
  expect ratios_of([(0, 8), (7, 10), (5, 12)]) fails RatioProblem.ages_out_of_order
  expect ratios_of([(0, 10), (5, 9)]) fails RatioProblem.older_is_stricter
  expect ratios_of([(0, 10), (5, 10)]).bands.size == 2
}

expect ratios_of([(0, 8)]).summary() == "1:8 at any age"
expect ratios_of([(0, 8), (5, 10), (9, 15)]).summary() == "1:8 under 5, 1:10 from 5, 1:15 from 9"

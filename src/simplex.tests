const ample_work = 10_000

fn up_to(high: F64) -> Bounds { Bounds { low: 0.0, high } }

// Ten sacks of three teas, whose scores are 8, 4 and 6, have to average 6 or more.
fn three_teas(costs: List<F64>) -> Program {
  Program.new(costs, [
    Row { weights: [1.0, 1.0, 1.0], bounds: Bounds { low: 10.0, high: 10.0 } },
    Row { weights: [1.0, -1.0, 0.0], bounds: up_to(10.0) },
  ])
}

test "it finds the cheapest amounts, again after each change of bounds or costs" {
  var program = three_teas([3.0, 2.0, 2.75])
  expect program.minimize([up_to(10.0), up_to(10.0), up_to(10.0)], ample_work)
    == :solved([5.0, 5.0, 0.0])
  expect program.minimize([up_to(10.0), up_to(2.5), up_to(10.0)], ample_work)
    == :solved([2.5, 2.5, 5.0])
  expect program.minimize([up_to(2.0), up_to(10.0), up_to(5.0)], ample_work) == :impossible
  expect program.minimize([up_to(2.0), up_to(10.0), up_to(6.0)], ample_work)
    == :solved([2.0, 2.0, 6.0])

  program.set_costs([-3.0, 2.0, 1.0])
  expect program.minimize([up_to(8.0), up_to(10.0), up_to(10.0)], ample_work)
    == :solved([8.0, 0.0, 2.0])
}

test "with nothing to choose from, a row can't be met" {
  var program = Program.new([], [Row { weights: [], bounds: Bounds { low: 1.0, high: 1.0 } }])
  expect program.minimize([], ample_work) == :impossible
}

test "the floor is the cost of the answer, and stays below it when the tableau is spoiled" {
  var program = three_teas([3.0, 2.0, 2.75])
  bounds = [up_to(10.0), up_to(2.5), up_to(10.0)]
  expect program.minimize(bounds, ample_work) == :solved([2.5, 2.5, 5.0])
  expect 26.2499 < program.cost_floor(bounds) <= 26.25

  program.reduced_costs[each(0..3)] += each(-1.0, 0.01, 7.0)
  expect program.cost_floor(bounds) <= 26.25
}

test "a tableau that's spoiled doesn't make a program impossible" {
  var program = three_teas([3.0, 2.0, 2.75])
  program.tableau[0] = [0.0, 0.0, 0.0]
  expect program.minimize([up_to(10.0), up_to(10.0), up_to(10.0)], ample_work)
    == :solved([5.0, 5.0, 0.0])
}

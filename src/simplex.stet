// A small linear program, solved in floats by the dual simplex method: choose amounts within their
// bounds, so that each row's weighted sum is within its bounds, at the least cost.
//
// Every bound is finite, so any basis can be a starting point. A solve therefore begins where the
// last one ended, and takes only a few pivots if the bounds have changed little.
//
// Rounding errors can spoil the tableau. So what it rules out is checked against the original rows.

// This suits rows whose largest weight is about 1, and whose smallest is 1e-6 or more.
const tolerance = 1e-7

// About how far off a short sum of floats can be, as a share of the sizes of its terms.
const rounding_error = 1e-15

// Rounding errors build up with each pivot, so the tableau is rebuilt after this many for each
// variable. A solve from scratch can take one or two for each.
const pivots_between_restarts = 20

// A solve that takes more pivots than this for each variable is going round in circles.
const max_pivots_per_variable = 20

pub data Bounds { low: F64, high: F64 }

pub data Row { weights: List<F64>, bounds: Bounds }

pub type Outcome = solved(amounts: List<F64>) | impossible | stalled

// The variables are numbered with the amounts first, and then the rows' sums. Each row of the
// tableau gives one basic variable as a weighted sum of the others, which rest at a bound.
pub type Program {
  pub readonly costs: List<F64>,
  rows: List<Row>,
  tableau: List<List<F64>>,
  // What raising each resting variable by 1 would add to the cost.
  reduced_costs: List<F64>,
  basic: List<Size>,
  resting: List<Size>,
  pivots_since_restart: Int = 0,
  // About how many multiplications it has done, for a caller that limits its time. It stops at
  // the largest Int, which no limit is above.
  pub readonly work: Int = 0,
}
  claim @rows.size > 0 and @tableau.size == @rows.size and @basic.size == @rows.size
  claim @reduced_costs.size == @costs.size and @resting.size == @costs.size
  claim every row in @rows { row.weights.size == @costs.size }
  claim every row in @tableau { row.size == @costs.size }
  claim every variable in @basic { variable < @costs.size + @rows.size }
  claim every variable in @resting { variable < @costs.size + @rows.size }

pub fn Program.new(take costs: List<F64>, take rows: List<Row>) -> Program {
  require rows.size > 0 and rows.all(row => row.weights.size == costs.size)
  claim never panics
  claim result.costs.size == costs.size and result.work == 0

  Program {
    tableau: rows.map(row => copy row.weights),
    reduced_costs: costs,
    resting: List.filled_by(costs.size, column => column),
    basic: List.filled_by(rows.size, row => costs.size + row),
    costs,
    rows,
  }
}

pub fn Program.set_costs(edit self, take costs: List<F64>) {
  require costs.size == @costs.size
  claim never panics
  claim @costs.size == old @costs.size and @work == old @work

  @costs = costs
  @reduced_costs = @resting.map(variable => @cost_of(variable))
  for row, variable in @basic {
    cost = @cost_of(variable)
    for column, weight in @tableau[row] { @reduced_costs[column] += cost * weight }
  }
}

// A row's sum costs nothing.
fn Program.cost_of(self, variable: Size) -> F64 {
  if variable < @costs.size { @costs[variable] } else { 0.0 }
}

fn Program.restart(edit self) { self = Program { ..Program.new(@costs, @rows), work: @work } }

// Stalls if `work` reaches `max_work`.
pub fn Program.minimize(edit self, amount_bounds: [Bounds], max_work: Int) -> Outcome {
  require amount_bounds.size == @costs.size
  claim never panics
  claim terminates
  claim @costs.size == old @costs.size
  claim if result is :solved(amounts) { amounts.size == @costs.size }

  // So a caller that limits the work makes only so many calls.
  claim @work > old @work or old @work == @work >= max_work

  // It goes past the limit by one pivot at most.
  claim @work <= max(old @work, max_work + @rows.size * (@costs.size + @rows.size))

  if @pivots_since_restart > pivots_between_restarts * @costs.size { @restart() }
  bounds = amount_bounds + @rows.map(row => row.bounds)
  outcome = @pivot_until_solved(bounds, max_work)
  if outcome is not :stalled { return outcome }

  @restart()
  @pivot_until_solved(bounds, max_work)
}

// There are bounds for every variable.
fn Program.pivot_until_solved(edit self, bounds: [Bounds], max_work: Int) -> Outcome {
  proved require bounds.size == @costs.size + @rows.size
  proved require @pivots_since_restart <= pivots_between_restarts * @costs.size
  claim never panics
  claim terminates
  claim @costs.size == old @costs.size and @rows.size == old @rows.size
  claim if result is :solved(amounts) { amounts.size == @costs.size }
  claim @work > old @work or old @work == @work >= max_work
  claim @work <= max(old @work, max_work + @rows.size * bounds.size)

  // Each resting variable starts at its cheaper bound, and every pivot keeps that true.
  var resting_values = List.filled_by(@resting.size, column => {
    own = bounds[@resting[column]]
    if @reduced_costs[column] < 0.0 { own.high } else { own.low }
  })

  for _ in 0..max_pivots_per_variable * bounds.size {
    if @work >= max_work { break }
    @work = @work.saturating_add(@rows.size.saturating_mul(bounds.size))
    basic_values = @tableau.map(row => dot(row, resting_values))
    (row, bound) =
      @worst_row(basic_values, bounds) else return :solved(@amounts(basic_values, resting_values))

    must_rise = basic_values[row] < bound
    column = @cheapest_column(row, must_rise, resting_values, bounds) else {
      return if @is_out_of_reach(row, must_rise, bounds) { :impossible } else { :stalled }
    }

    @pivot(row, column)
    resting_values[column] = bound
  }

  :stalled
}

fn dot(weights: [F64], values: [F64]) -> F64 {
  require weights.size == values.size

  var sum = 0.0
  for at, weight in weights { sum += weight * values[at] }
  sum
}

// Returns the row that's furthest outside its bounds, and the bound that it breaks.
fn Program.worst_row(self, basic_values: [F64], bounds: [Bounds]) -> (Size, F64)? {
  var worst: (Size, F64)? = none, furthest = tolerance
  for row, value in basic_values {
    own = bounds[@basic[row]]
    nearest = value.clamp(own.low, own.high)
    if (value - nearest).abs() > furthest {
      (worst, furthest) = ((row, nearest), (value - nearest).abs())
    }
  }

  worst
}

// Returns the resting variable that can move this row toward its bound for the least cost.
fn Program.cheapest_column(
  self,
  row: Size,
  must_rise: Bool,
  resting_values: [F64],
  bounds: [Bounds],
) -> Size? {
  var cheapest: Size? = none, lowest_rate = F64.infinity()
  for column, weight in @tableau[row] {
    own = bounds[@resting[column]]
    can_help = if (weight > 0.0) == must_rise {
      resting_values[column] < own.high
    } else {
      resting_values[column] > own.low
    }

    if not can_help or weight.abs() <= tolerance { continue }

    rate = (@reduced_costs[column] / weight).abs()
    if rate < lowest_rate { (cheapest, lowest_rate) = (column, rate) }
  }

  cheapest
}

// Exchanges this row's basic variable with this column's resting one.
fn Program.pivot(edit self, row: Size, column: Size) {
  weight = @tableau[row][column]
  var solved = @tableau[row].map(other => -other / weight)
  solved[column] = 1.0 / weight

  for edit other in @tableau { substitute(edit other, column, solved) }
  substitute(edit @reduced_costs, column, solved)
  @tableau[row] = solved
  swap(edit @basic[row], edit @resting[column])
  @pivots_since_restart += 1
}

fn substitute(edit weights: [F64], column: Size, solved: [F64]) {
  factor = replace(edit weights[column], 0.0)
  for at, weight in solved { weights[at] += factor * weight }
}

fn Program.amounts(self, basic_values: [F64], resting_values: [F64]) -> List<F64> {
  var values = List.filled(@basic.size + @resting.size, 0.0)
  for row, variable in @basic { values[variable] = basic_values[row] }
  for column, variable in @resting { values[variable] = resting_values[column] }
  values.truncate(@costs.size)
  values
}

// ## Checks against the original rows

// No amounts within these bounds that meet the rows cost less than this. After a solve with the
// same bounds, it's about the cost of the answer, unless rounding errors spoiled that.
pub fn Program.cost_floor(self, amount_bounds: [Bounds]) -> F64 {
  require amount_bounds.size == @costs.size
  claim never panics

  factors = @row_factors(@reduced_costs).map(factor => -factor)
  @lowest_sum(@costs, factors, amount_bounds + @rows.map(row => row.bounds))
}

// Confirms that no amounts can bring this row of the tableau to its bound.
fn Program.is_out_of_reach(self, row: Size, must_rise: Bool, bounds: [Bounds]) -> Bool {
  proved require row < @rows.size and bounds.size == @costs.size + @rows.size
  claim never panics

  var factors = @row_factors(@tableau[row])
  if @basic[row] >= @costs.size { factors[@basic[row] - @costs.size] = -1.0 }
  sign = if must_rise { 1.0 } else { -1.0 }
  @lowest_sum(List.filled(@costs.size, 0.0), factors.map(factor => sign * factor), bounds) > 0.0
}

// The weight of each original row's sum among the resting variables, or 0 if it's basic.
fn Program.row_factors(self, weights: [F64]) -> List<F64> {
  proved require weights.size == @costs.size
  claim never panics
  claim result.size == @rows.size

  var factors = List.filled(@rows.size, 0.0)
  for column, variable in @resting {
    if variable >= @costs.size { factors[variable - @costs.size] = weights[column] }
  }

  factors
}

// The least that the cost can be within the bounds, when each row's weighted amounts less its sum,
// times its factor, are added to it. That adds 0 wherever the rows are met, so this is a floor on
// the cost even if the factors are wrong.
fn Program.lowest_sum(self, costs: [F64], factors: [F64], bounds: [Bounds]) -> F64 {
  proved require costs.size == @costs.size and factors.size == @rows.size
  proved require bounds.size == @costs.size + @rows.size
  claim never panics

  var weights = costs + factors.map(factor => -factor), size_of_terms = 0.0
  for at, row in @rows {
    for variable, weight in row.weights {
      weights[variable] += factors[at] * weight
      size_of_terms += (factors[at] * weight * bounds[variable].high).abs()
    }
  }

  var lowest = 0.0
  for variable, own in bounds {
    lowest += min(weights[variable] * own.low, weights[variable] * own.high)
  }

  lowest - rounding_error * size_of_terms
}

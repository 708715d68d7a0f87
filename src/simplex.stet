// A small linear program, solved in floats by the dual simplex method: choose amounts within their
// bounds, so that each row's weighted sum is within its bounds, at the least cost.
//
// Every bound is finite, so any basis can be a starting point. A solve therefore begins where the
// last one ended, and takes only a few pivots if the bounds have changed little.

// This suits rows whose largest weight is about 1.
const tolerance = 1e-9

// Rounding errors build up with each pivot, so the tableau is rebuilt after this many for each
// variable. A solve from scratch can take one or two for each.
const pivots_between_restarts = 20

// A solve that takes more pivots than this for each variable is going round in circles.
const max_pivots_per_variable = 20

pub data Bounds { low: F64, high: F64 }

pub data Row { weights: List<F64>, bounds: Bounds }

pub type Outcome = solved(amounts: List<F64>) | impossible | stalled

// The variables are numbered with the amounts first, and then the rows' sums. Each row of the
// tableau gives one basic variable as a weighted sum of the others, which rest at a bound.
pub type Program {
  pub readonly costs: List<F64>,
  rows: List<Row>,
  tableau: List<List<F64>>,
  // What raising each resting variable by 1 would add to the cost.
  reduced_costs: List<F64>,
  basic: List<Size>,
  resting: List<Size>,
  pivots_since_restart: Int = 0,
  // About how many multiplications it has done, for a caller that limits its time. It stops at
  // the largest Int, which no limit is above.
  pub readonly work: Int = 0,
}
  claim @rows.size > 0 and @tableau.size == @rows.size and @basic.size == @rows.size
  claim @reduced_costs.size == @costs.size and @resting.size == @costs.size
  claim every row in @rows { row.weights.size == @costs.size }
  claim every row in @tableau { row.size == @costs.size }
  claim every variable in @basic { variable < @costs.size + @rows.size }
  claim every variable in @resting { variable < @costs.size + @rows.size }

pub fn Program.new(take costs: List<F64>, take rows: List<Row>) -> Program {
  require rows.size > 0 and rows.all(row => row.weights.size == costs.size)
  claim never panics
  claim result.costs.size == costs.size and result.work == 0

  Program {
    tableau: rows.map(row => copy row.weights),
    reduced_costs: costs,
    resting: List.filled_by(costs.size, column => column),
    basic: List.filled_by(rows.size, row => costs.size + row),
    costs,
    rows,
  }
}

pub fn Program.set_costs(edit self, take costs: List<F64>) {
  require costs.size == @costs.size
  claim never panics
  claim @costs.size == old @costs.size and @work == old @work

  @costs = costs
  @reduced_costs = @resting.map(variable => @cost_of(variable))
  for row, variable in @basic {
    cost = @cost_of(variable)
    for column, weight in @tableau[row] { @reduced_costs[column] += cost * weight }
  }
}

// A row's sum costs nothing.
fn Program.cost_of(self, variable: Size) -> F64 {
  if variable < @costs.size { @costs[variable] } else { 0.0 }
}

fn Program.restart(edit self) { self = Program { ..Program.new(@costs, @rows), work: @work } }

pub fn Program.minimize(edit self, amount_bounds: [Bounds]) -> Outcome {
  require amount_bounds.size == @costs.size
  claim never panics
  claim terminates
  claim @costs.size == old @costs.size
  claim if result is :solved(amounts) { amounts.size == @costs.size }

  // So a caller that limits the work makes only so many calls.
  claim @work > old @work or @work == Int.max_value()

  if @pivots_since_restart > pivots_between_restarts * @costs.size { @restart() }
  bounds = amount_bounds + @rows.map(row => row.bounds)

  // Each resting variable starts at its cheaper bound, and every pivot keeps that true.
  var resting_values = List.filled_by(@resting.size, column => {
    own = bounds[@resting[column]]
    if @reduced_costs[column] < 0.0 { own.high } else { own.low }
  })

  for _ in 0..max_pivots_per_variable * bounds.size {
    @work = @work.saturating_add(@rows.size.saturating_mul(bounds.size))
    basic_values = @tableau.map(row => dot(row, resting_values))
    (row, bound) =
      @worst_row(basic_values, bounds) else return :solved(@amounts(basic_values, resting_values))

    must_rise = basic_values[row] < bound
    column = @cheapest_column(row, must_rise, resting_values, bounds) else return :impossible
    @pivot(row, column)
    resting_values[column] = bound
  }

  @restart()
  :stalled
}

fn dot(weights: [F64], values: [F64]) -> F64 {
  require weights.size == values.size

  var sum = 0.0
  for at, weight in weights { sum += weight * values[at] }
  sum
}

// Returns the row that's furthest outside its bounds, and the bound that it breaks.
fn Program.worst_row(self, basic_values: [F64], bounds: [Bounds]) -> (Size, F64)? {
  var worst: (Size, F64)? = none, furthest = tolerance
  for row, value in basic_values {
    own = bounds[@basic[row]]
    nearest = value.clamp(own.low, own.high)
    if (value - nearest).abs() > furthest {
      (worst, furthest) = ((row, nearest), (value - nearest).abs())
    }
  }

  worst
}

// Returns the resting variable that can move this row toward its bound for the least cost.
fn Program.cheapest_column(
  self,
  row: Size,
  must_rise: Bool,
  resting_values: [F64],
  bounds: [Bounds],
) -> Size? {
  var cheapest: Size? = none, lowest_rate = F64.infinity()
  for column, weight in @tableau[row] {
    own = bounds[@resting[column]]
    can_help = if (weight > 0.0) == must_rise {
      resting_values[column] < own.high
    } else {
      resting_values[column] > own.low
    }

    if not can_help or weight.abs() <= tolerance { continue }

    rate = (@reduced_costs[column] / weight).abs()
    if rate < lowest_rate { (cheapest, lowest_rate) = (column, rate) }
  }

  cheapest
}

// Exchanges this row's basic variable with this column's resting one.
fn Program.pivot(edit self, row: Size, column: Size) {
  weight = @tableau[row][column]
  var solved = @tableau[row].map(other => -other / weight)
  solved[column] = 1.0 / weight

  for edit other in @tableau { substitute(edit other, column, solved) }
  substitute(edit @reduced_costs, column, solved)
  @tableau[row] = solved
  swap(edit @basic[row], edit @resting[column])
  @pivots_since_restart += 1
}

fn substitute(edit weights: [F64], column: Size, solved: [F64]) {
  factor = replace(edit weights[column], 0.0)
  for at, weight in solved { weights[at] += factor * weight }
}

fn Program.amounts(self, basic_values: [F64], resting_values: [F64]) -> List<F64> {
  var values = List.filled(@basic.size + @resting.size, 0.0)
  for row, variable in @basic { values[variable] = basic_values[row] }
  for column, variable in @resting { values[variable] = resting_values[column] }
  values.truncate(@costs.size)
  values
}

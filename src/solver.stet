// Looks for the best blend of a given number of whole sacks, by branch and bound.
//
// It first allows parts of sacks, which is a linear program. If the answer has 7.4 sacks of a lot,
// it goes on with "7 or fewer" and "8 or more" separately, and drops any branch that can't beat the
// best whole blend so far. A blend is better if its cost over its weight is lower. That's a ratio,
// so the linear program minimizes `cost - best_ratio * weight`, which is negative just for better
// blends.
import ./simplex { Bounds, Program, Row }
import ./supplies { Margins, limit_count, max_margin }
import ./tea { Sacks, max_lots }

// An amount this near a whole number is taken to be it.
const whole_tolerance = 1e-7

// A gain smaller than this, in the units of `cost`, is put down to rounding.
const least_gain = 1e-6

// A search isn't complete unless it rules out a gain of this much, which is half a cent.
const noticeable_gain = 0.5

const aiming_rounds = 3

// `cost` and `weight` are for one sack. Every blend's weight has to be above 0.
pub data Ingredient { least: Sacks, most: Sacks, margins: Margins, cost: F64, weight: F64 }
  where least <= most

pub data Answer {
  // The sacks of each ingredient in the best blend that was found.
  sacks: List<Int>?,
  // False if the search was cut short, so that it may have missed a better blend.
  is_complete: Bool,
}

// Narrows one ingredient's bounds, on top of the branch that it came from.
data Branch { parent: Size?, ingredient: Size, bounds: Bounds }

// A branch that's still to be explored, with its parent's ratio. The lowest goes first.
data Pending { branch: Size, promise: F64 }

fn is_more_promising(a: Pending, b: Pending) -> Bool { a.promise < b.promise }

type Search {
  ingredients: [Ingredient],
  total: Size,
  program: Program,
  branches: List<Branch> = [],
  pending: Heap<Pending> = Heap(),
  best: List<Int>? = none,
  best_ratio: F64 = F64.infinity(),
  is_complete: Bool = true,
  // What's done outside `program`, in its units.
  own_work: Int = 0,
}
  claim if @best is some(sacks) { meets_rules(@ingredients, @total, sacks) }
  claim @program.costs.size == @ingredients.size <= max_lots
    and @program.work >= 0
    and @own_work >= 0
  // A branch comes after its parent, so following the parents ends.
  claim every at, branch in @branches {
    branch.ingredient < @ingredients.size and if branch.parent is some(parent) { parent < at }
  }
  claim every later in @pending.unordered() { later.branch < @branches.size }

spec fn work_done(search: Search) -> Int { search.program.work + search.own_work }

// There's a number of sacks within the bounds for each ingredient, they add up to the total, and
// the blend is on the right side of every limit.
pub spec fn meets_rules(ingredients: [Ingredient], total: Int, sacks: [Int]) -> Bool {
  sacks.size == ingredients.size
    and sacks.sum() == total
    and (every at, ingredient in ingredients { ingredient.least <= sacks[at] <= ingredient.most })
    and every limit in 0..limit_count {
      margin_up_to(ingredients, sacks, ingredients.size, limit) >= 0
    }
}

// The margin of the sacks of the first `count` ingredients.
pub spec fn margin_up_to(ingredients: [Ingredient], sacks: [Int], count: Int, limit: Int) -> Int {
  range_list(0, count)
    .sum(at => (sacks.get(at) else 0) * (ingredients.get(at)?.margins.get(limit) else 0))
}

// `start` is returned unless a better blend is found, or it breaks a rule. `max_work` is in
// multiplications.
pub fn solve(ingredients: [Ingredient], total: Size, start: List<Int>?, max_work: Int) -> Answer {
  require ingredients.size <= max_lots
  claim never panics
  claim terminates
  claim if result.sacks is some(sacks) { meets_rules(ingredients, total, sacks) }

  program = Program.new(ingredients.map(ingredient => ingredient.cost), rows(ingredients, total))
  var search = Search { ingredients, total, program }
  search.aim_at_fractional_best(max_work)
  search.dive(none, max_work)
  while search.has_time(max_work) and search.pending.pop(is_more_promising) is some(next) {
    decreases max_work - work_done(search)

    search.dive(next.branch, max_work)
  }

  // This comes last, because a poor start would aim the search at the wrong ratio.
  if start is some(sacks)
      and search.is_allowed(sacks)
      and search.ratio(sacks) <= search.best_ratio {
    search.best = sacks
  }

  Answer { sacks: search.best, is_complete: search.is_complete }
}

// One row counts the sacks, and there's one for each limit of the target.
fn rows(ingredients: [Ingredient], total: Size) -> List<Row> {
  claim result.size > 0 and every row in result { row.weights.size == ingredients.size }

  var found: List<Row> = [
    Row {
      weights: ingredients.map(_ => 1.0),
      bounds: Bounds { low: F64(total), high: F64(total) },
    },
  ]
  for limit in 0..limit_count {
    var scale = 1
    for ingredient in ingredients { scale = max(scale, ingredient.margins[limit].abs()) }

    // No weight is above 1, so no blend reaches the upper bound.
    weights = ingredients.map(ingredient => F64(ingredient.margins[limit]) / F64(scale))
    found.push(Row { weights, bounds: Bounds { low: 0.0, high: F64(total + 1) } })
  }

  found
}

fn Search.has_time(edit self, max_work: Int) -> Bool {
  if @program.work.saturating_add(@own_work) < max_work { return true }
  @is_complete = false
  false
}

// Until there's a whole blend to beat, the best ratio with parts of sacks is a close guess at its
// ratio. Each round gets much nearer to that.
fn Search.aim_at_fractional_best(edit self, max_work: Int) {
  for _ in 0..aiming_rounds {
    :solved(amounts) = @program.minimize(@bounds_at(none), max_work) else return
    (cost, weight) = @cost_and_weight(amounts)
    @aim_at(cost / weight)
  }
}

fn Search.aim_at(edit self, ratio: F64) {
  @program.set_costs(@ingredients.map(ingredient => ingredient.cost - ratio * ingredient.weight))
}

// Follows the nearer side of each split, which soon leads to a whole blend, and leaves the other
// side for later.
fn Search.dive(edit self, from: Size?, max_work: Int) {
  proved require if from is some(at) { at < @branches.size }
  claim never panics
  claim terminates
  claim identical(@ingredients, old @ingredients) and @total == old @total
  claim work_done(self) > work_done(old self) or work_done(self) >= max_work

  var branch = from, bounds = @bounds_at(from)
  while @has_time(max_work) {
    invariant bounds.size == @ingredients.size
    invariant if branch is some(at) { at < @branches.size }
    decreases max_work - work_done(self)

    amounts = match @program.minimize(bounds, max_work) {
      :solved(found) => found
      :impossible => return
      :stalled => return @give_up_on_branch()
    }

    (cost, weight) = @cost_and_weight(amounts)
    if @best is not none and cost - @best_ratio * weight > -least_gain {
      return @drop_branch(bounds)
    }

    if most_fractional(amounts) is some(at) {
      (nearer, further) = split(bounds[at], amounts[at])
      later = @add_branch(Branch { parent: branch, ingredient: at, bounds: further })
      @pending.push(Pending { branch: later, promise: cost / weight }, is_more_promising)
      branch = @add_branch(Branch { parent: branch, ingredient: at, bounds: nearer })
      bounds[at] = nearer
    } else {
      // An amount that isn't a number is left out, and then the blend isn't allowed.
      sacks = amounts.filter_map(amount => amount.round().to_int())
      if not @is_allowed(sacks) { return @give_up_on_branch() }

      // A better blend changes the costs, so the same branch is solved again.
      if not @keep_if_better(sacks) { return @drop_branch(bounds) }
    }
  }
}

// The linear program says that the branch has nothing better, and this checks that.
fn Search.drop_branch(edit self, bounds: [Bounds]) {
  is_confirmed = @program.cost_floor(bounds) > -noticeable_gain
  if not is_confirmed { @give_up_on_branch() }
}

// The linear program ran out of time, or rounding errors have spoiled its answer.
fn Search.give_up_on_branch(edit self) { @is_complete = false }

fn Search.add_branch(edit self, branch: Branch) -> Size {
  proved require branch.ingredient < @ingredients.size
  proved require if branch.parent is some(parent) { parent < @branches.size }

  @branches.push(branch)
  @branches.size - 1
}

fn Search.bounds_at(edit self, branch: Size?) -> List<Bounds> {
  proved require if branch is some(at) { at < @branches.size }
  claim never panics
  claim terminates
  claim result.size == @ingredients.size and @own_work >= old @own_work

  var bounds = @ingredients.map(each => Bounds { low: F64(each.least), high: F64(each.most) })
  var next = branch
  while next is some(at) {
    invariant if next is some(later) { later < @branches.size }
    decreases if next is some(later) { later + 1 } else { 0 }

    step = @branches[at]
    edit own = bounds[step.ingredient]
    own = Bounds { low: max(own.low, step.bounds.low), high: min(own.high, step.bounds.high) }
    next = step.parent
    @own_work = @own_work.saturating_add(limit_count)
  }

  bounds
}

fn most_fractional(amounts: [F64]) -> Size? {
  at = try amounts.find_max_by(distance_from_whole)
  if distance_from_whole(amounts[at]) > whole_tolerance { at } else { none }
}

fn distance_from_whole(amount: F64) -> F64 { (amount - amount.round()).abs() }

// Returns the bounds on each side of the amount, the nearer side first.
fn split(bounds: Bounds, amount: F64) -> (Bounds, Bounds) {
  below = Bounds { low: bounds.low, high: amount.floor() }
  above = Bounds { low: amount.ceil(), high: bounds.high }
  if amount - amount.floor() < 0.5 { (below, above) } else { (above, below) }
}

fn Search.cost_and_weight(self, amounts: [F64]) -> (F64, F64) {
  var cost = 0.0, weight = 0.0
  for at, ingredient in @ingredients {
    cost += amounts[at] * ingredient.cost
    weight += amounts[at] * ingredient.weight
  }

  (cost, weight)
}

// This is exact, so a blend on the very edge of a range counts, and one just outside doesn't.
fn Search.is_allowed(self, sacks: [Int]) -> Bool {
  claim never panics
  claim result == meets_rules(@ingredients, @total, sacks)

  if sacks.size != @ingredients.size { return false }

  var margins = [0; limit_count]
  for at, ingredient in @ingredients {
    invariant every limit in 0..limit_count {
      margins[limit] == margin_up_to(@ingredients, sacks, at, limit)
    }

    invariant every limit in 0..limit_count {
      -at * 9999 * max_margin <= margins[limit] <= at * 9999 * max_margin
    }

    if not ingredient.least <= sacks[at] <= ingredient.most { return false }
    for limit in 0..limit_count { margins[limit] += sacks[at] * ingredient.margins[limit] }
  }

  sacks.sum() == @total and margins.all(margin => margin >= 0)
}

fn Search.ratio(self, sacks: [Int]) -> F64 {
  (cost, weight) = @cost_and_weight(sacks.map(count => F64(count)))
  cost / weight
}

fn Search.keep_if_better(edit self, sacks: [Int]) -> Bool {
  proved require meets_rules(@ingredients, @total, sacks)

  ratio = @ratio(sacks)
  if ratio >= @best_ratio { return false }

  (@best, @best_ratio) = (copy sacks, ratio)
  @aim_at(ratio)
  true
}

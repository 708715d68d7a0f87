import ./samples { lot, target }
import ./tea { Price, Score, Taste }

fn portion(sacks: Sacks, kilos: tea.SackKilos, price: Price?, score: Score?) -> Portion {
  Portion { lot: lot("any", price, score, sack_kilos: kilos), sacks }
}

test "cost and scores go by weight, and not by sacks" {
  blend = [portion(1, 75, 2.00, 4.0), portion(1, 25, 4.00, 8.0)]
  expect sack_count(blend) == 2 and kilos(blend) == 100
  expect cost(blend)?.total() == 250.00 and cost(blend)?.per_kilo() == 2.500
  expect average(blend, :body)?.shown(Range { low: 0, high: 10 }) == 5.00
}

test "both ends of a range are on target" {
  blend = [portion(1, 60, 2.00, 4.0), portion(1, 60, 4.00, 8.0)]
  expect is_on_target(blend, target(6.0, 7.0)) and is_on_target(blend, target(5.0, 6.0))
  expect not is_on_target(blend, target(6.1, 7.0)) and not is_on_target(blend, target(5.0, 5.9))
}

test "each quality has its own range" {
  taste = Taste { color: 1, briskness: 2, body: 3 }
  blend = [Portion { lot: Lot { ..lot("any", 2.00, none), taste }, sacks: 1 }]
  (one, two, three) =
    (Range { low: 1, high: 1 }, Range { low: 2, high: 2 }, Range { low: 3, high: 3 })
  expect is_on_target(blend, Target { color: one, briskness: two, body: three })
  expect not is_on_target(blend, Target { color: one, briskness: three, body: two })
}

test "the smallest miss is shown as a miss" {
  range = Range { low: 6.0, high: 6.0 }
  expect average([portion(999, 60, 2, 6.0), portion(1, 60, 2, 5.9)], :color)?.shown(range) == 5.99
  expect average([portion(999, 60, 2, 6.0), portion(1, 60, 2, 6.1)], :color)?.shown(range) == 6.01
}

test "what isn't known isn't counted as zero" {
  expect cost([]) is none and not is_on_target([], target(0, 100))
  expect cost([portion(1, 60, 2.00, 6.0), portion(1, 60, none, 6.0)]) is none
  expect not is_on_target([portion(1, 60, 2.00, 6.0), portion(1, 60, 2.00, none)], target(0, 100))
}

test "a lighter blend isn't cheaper for being lighter" {
  (light, heavy) = (Cost { cents: 15_000, kilos: 50 }, Cost { cents: 17_500, kilos: 70 })
  expect heavy.is_cheaper_than(light) and not light.is_cheaper_than(heavy)
  expect not light.is_cheaper_than(light)
  expect heavy.saving_over(light) == 35.00 and light.saving_over(heavy) == -25.00
}

test "the dearest blend that a book can hold is added up exactly" {
  set_time_limit(120s)
  dearest = List.filled(max_lots, portion(9999, 999, 9999.99, 100))
  expect cost(dearest)?.total() == 89_900_919_098_991_000.00
    and cost(dearest)?.per_kilo() == 9999.990
  expect average(dearest, :body)?.shown(Range { low: 0, high: 100 }) == 100.00
}

import ./samples { lot }

fn filled() -> LotForm { LotForm.of(lot("Kericho", 2.50, 6.0)) }

test "a lot that's opened and accepted is unchanged" (any_lot: Lot) {
  named = Lot { ..any_lot, name: "Kericho" }
  expect LotForm.of(named).read() == named
}

test "only the name and the sacks have to be filled in" {
  expect LotForm { name: " Nandi ", sacks: " 40" }.read() == lot("Nandi", none, none, sacks: 40)
}

test "a number that doesn't fit is refused, and never rounded" {
  expect LotForm { ..filled(), sacks: each("", "2.5", "-1", "10000", "ten") }.read() fails _
  expect LotForm { ..filled(), price: each("2.555", "-1", "10000", "2,50") }.read() fails _
}

test "a sack weighs something" {
  expect LotForm { ..filled(), sack_kilos: each("0", "62.5", "1000") }.read() fails _
}

test "a tasting has all three scores" {
  expect LotForm { ..filled(), scores: ["6", each("", "6.55", "-1", "100.1"), "6"] }.read() fails _
}

test "a target that's opened and accepted is unchanged" (target: Target) {
  expect TargetForm.of(target).read() == target
}

test "a range can't be upside down" {
  expect TargetForm { lows: ["6", "7", "6"], highs: ["7", "6.9", "7"] }.read() fails _
}

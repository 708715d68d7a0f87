// The swaps that s lists.
import ./desk { Desk, set_target }
import ./key_codes { down, escape }

test "a swap is looked over, taken and undone" {
  var desk = Desk.with_two_lots()
  expect desk.press("s").contains("Press t to set a target first.")

  offered = desk.press(set_target + "10" + down + "10s")
  expect offered.contains("5 × Kericho → 5 × Nandi saves $300.00")
  expect offered.contains("20 sacks · 1,200 kg · $2,700.00 · $2.250/kg")

  expect desk.press("\r").contains("20 20 5") and desk.app.dialog is none
  expect desk.press("s").contains("No cheaper swap was found.")
  expect desk.press("u").contains("$2.500/kg")
}

test "a swap that mends a miss says what it costs" {
  var desk = Desk.with_two_lots()
  expect desk.press(set_target + down + "20s")
    .contains("5 × Nandi → 5 × Kericho costs $300.00 more")
  _ = desk.press(escape)
  expect desk.press("51s").contains("reaches the target.")
}

test "a mend that can't be called a saving isn't" {
  (price, effect) = each(("2", "same cost"), ("", "$2.000/kg"))
  var desk = Desk.new()
  _ = desk.press(set_target + "aEven\t2\t20\t\t6\t6\t6\raMeru\t{price}\t20\r10")
  expect desk.press("s").contains("10 × Meru → 10 × Even {effect} │")
}

test "a swap of several lots is spelled out" {
  var desk = Desk.with_two_lots()
  offered = desk.press("t6\t6\t6\t6\t6\t6\raEven\t3\t20\t\t6\t6\t6\r10s")
  expect offered.contains("Change 10 sacks across 3 lots saves $300.00")
  expect offered.contains("Out: 10 × Even") and offered.contains("In: 5 × Kericho, 5 × Nandi")
}

test "each swap is listed with its own saving" {
  var desk = Desk.with_several_swaps()
  offered = desk.press("s")
  expect offered.contains("Change 20 sacks across 4 lots saves $450.00")
  expect offered.contains("5 × Kericho → 5 × Sotik saves $330.00")
  expect offered.contains("5 × Kericho → 5 × Nandi saves $300.00")
  expect offered.contains("10 × Kericho → 10 × Meru saves $120.00")
  expect offered.contains("10 × Nandi → 10 × Sotik saves $60.00")
}

test "the selected swap is the one that's spelled out and taken" {
  (at, going, coming, cost, trial) = each(
    (0, "10 × Kericho, 10 × Nandi", "5 × Meru, 15 × Sotik", "$2,550.00", [0, 0, 5, 15]),
    (1, "5 × Kericho", "5 × Sotik", "$2,670.00", [5, 10, 0, 5]),
    (3, "10 × Kericho", "10 × Meru", "$2,880.00", [0, 10, 10, 0]),
    (4, "10 × Nandi", "10 × Sotik", "$2,940.00", [10, 0, 0, 10]),
  )
  var desk = Desk.with_several_swaps()
  offered = desk.press("s" + down.repeat(at))
  expect offered.contains("Out: {going} │") and offered.contains("In: {coming} │")
  expect offered.contains("20 sacks · 1,200 kg · {cost}")

  expect desk.press("\r").contains("20 sacks · 1,200 kg · {cost}")
  expect desk.trial() == trial[..]
}

// ## A search that is cut short

test "the swaps carry a warning just when their search ran out of time" {
  warning = "The search ran out of time, so there may be a cheaper blend."
  var desk = Desk.with_several_swaps()
  desk.app.find_swaps(max_work: 0)
  hurried = desk.press("")
  expect hurried.contains(warning) and hurried.contains("5 × Kericho → 5 × Sotik")

  _ = desk.press(escape)
  expect not desk.press("s").contains(warning)
}

test "a search that ran out of time doesn't say that there's no swap" {
  var desk = Desk.with_two_lots()
  _ = desk.press(set_target + "5" + down + "15")
  desk.app.find_swaps(max_work: 0)
  expect desk.press("").contains("ran out of time before it found a swap. There may still be one.")
}

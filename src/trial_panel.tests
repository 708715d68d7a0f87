// Typing a trial, and what its panel then says.
import ./desk { Desk, set_target }
import ./key_codes { backspace, down, escape, up }

// ## Typing the trial

test "a number is typed, corrected, nudged and undone whole" {
  var desk = Desk.with_two_lots()
  expect desk.press("12").contains("20 20 12_")
  expect desk.press(backspace + "5\r").contains("15 sacks")
  expect desk.press("7").contains("7 sacks")
  expect desk.press("++-").contains("8 sacks")
  expect desk.press("uuuu").contains("15 sacks")
  expect desk.press("u-").contains("type a number of sacks")
  expect desk.press("99999").contains("No lot has more than 9999 sacks.")
  expect desk.press("c").contains("type a number of sacks")
}

test "part of a sack is refused, and its digits don't start a new number" {
  var desk = Desk.with_two_lots()
  refused = desk.press("12.5")
  expect desk.trial() == [12, 0] and refused.contains("Type whole sacks, with no point or comma.")
  expect desk.press(backspace + "5").contains("125 sacks")
  expect desk.press(",0\r7").contains("│ 7 sacks")
}

type NumberKeys = List<u8> where 1 <= it.size <= 8

test "a number that's typed becomes the lot's sacks, or else she's warned" (choices: NumberKeys) {
  typed = choices.map(choice => "{"0123456789.,".char_list()[choice % 12]}").join("")
  var desk = Desk.with_two_lots()
  _ = desk.press("3\r" + typed)
  if typed.parse_digits(10) is some(number) and number <= 9999 {
    expect desk.trial() == [Int(number), 0] and desk.app.notice is none
  } else {
    expect desk.app.notice is some(:warning(_))
  }
}

test "a digit after a dialog starts a new number" {
  var desk = Desk.with_two_lots()
  _ = desk.press("12t" + escape)
  expect desk.press("3").contains("│ 3 sacks")
}

test "a trial is marked just when it takes more sacks than are free" {
  var desk = Desk.with_two_lots()
  expect desk.press("20\r").contains("20 20 20 │")
  expect desk.press("+").contains("20 20 !21 │")
  expect desk.press("9999+").contains("20 20 !9999 │")
}

// ## Its cost and its scores

test "the trial's cost and misses follow each key" {
  var desk = Desk.with_two_lots()
  expect desk.press("10").contains("Color Press t to set a target.")

  strong = desk.press(set_target)
  expect strong.contains("10 sacks · 600 kg · $1,800.00 · $3.000/kg")
  expect strong.contains("Briskness 8.00 5.0–7.0 ·······━━━━━━━···●··· 1.00 too high")

  even = desk.press(down + "10")
  expect even.contains("20 sacks · 1,200 kg · $3,000.00 · $2.500/kg")
  expect even.contains("Body 6.00 5.0–7.0 ·······━━━●━━━······· on target")

  expect desk.press(up + "2").contains("Color 4.66 5.0–7.0 ·····●·━━━━━━━······· 0.34 too low")
}

test "the trial says why it can't be made, tasted or costed" {
  var desk = Desk.with_two_lots()
  _ = desk.press(set_target)
  expect desk.press("21").contains("Kericho has only 20 sacks free.")
  expect desk.press("caMeru\t2\t5\r1").contains("Meru hasn't been tasted")
  expect desk.press("caEmbu\t\t5\t\t6\t6\t6\r1").contains("1 sack · 60 kg · cost unknown")
}

test "each quality is shown against its own range" {
  var desk = Desk.new()
  shown = desk.press("aKericho\t3\t20\t\t2\t5\t9\rt3\t4\t4.5\t5.5\t6\t7.5\r1")
  expect shown.contains("Color 2.00 3.0–4.0 ●······━━━━━━━······· 1.00 too low")
  expect shown.contains("Briskness 5.00 4.5–5.5 ·······━━━●━━━······· on target")
  expect shown.contains("Body 9.00 6.0–7.5 ·······━━━━━━━······● 1.50 too high")

  reopened = desk.press("t")
  expect reopened.contains("Color from 3.0 Color to 4.0")
  expect reopened.contains("Body from 6.0 Body to 7.5")
}

test "both ends of a range are shown as on target, and the least miss isn't" {
  (kericho, nandi, row) = each(
    (5, 15, "5.00 5.0–7.0 ·······●━━━━━━······· on target"),
    (15, 5, "7.00 5.0–7.0 ·······━━━━━━●······· on target"),
    (1000, 3001, "4.99 5.0–7.0 ······●━━━━━━━······· 0.01 too low"),
    (3001, 1000, "7.01 5.0–7.0 ·······━━━━━━━●······ 0.01 too high"),
  )
  var desk = Desk.with_two_lots()
  expect desk.press(set_target + "{kericho}{down}{nandi}").contains("Color {row}")
}

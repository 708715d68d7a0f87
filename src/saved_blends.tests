// Saving the trial with v, and the list of saved blends that l opens.
import ./book { SavedBlend }
import ./desk { Choices, Desk, save_form, set_target }
import ./key_codes { down, end_key, erase_field, escape, up }
import ./samples

// ## The form for a blend's name

test "a blend that misses is saved with a warning, and a used-up lot goes last" {
  var desk = Desk.with_two_lots()
  expect desk.press(set_target + "20vStrong\r").contains("isn't known to be on target")
  expect desk.app.rows.map(row => row.free) == [30, 0] and desk.app.selected == 1
}

test "a blend that's untasted, or has no target to meet, is saved with a warning" {
  var desk = Desk.with_two_lots()
  expect desk.press("1vOne\r").contains("Saved One, though it isn't known to be on target.")
  expect desk.press(set_target + "aMeru\t2\t5\r1vTwo\r").contains("Saved Two, though it isn't")
}

test "a trial that takes every free sack is saved" {
  var desk = Desk.at_sample()
  expect not save_form(desk.press("26vBlend 2")).contains("has only")
  expect desk.press("\r").contains("Saved Blend 2")
  expect desk.app.book.blends.map(saved => copy saved.name) == ["Week 1", "Blend 2"]
}

test "a trial that lacks sacks is refused in the form, which keeps the name" {
  name = each("Blend 2", "Week 2", "House blend")
  var desk = Desk.at_sample()
  _ = desk.press("27")
  before = copy desk.app.book
  for keys in ["v", name, "\r"] {
    expect save_form(desk.press(keys)).count("Kericho BP1 4471 has only 26 sacks free.") == 1
  }

  expect save_form(desk.press("")).contains("Name {name} ")
  expect desk.press(escape).contains("40 26 !27") and desk.app.book == before
  expect desk.press("u").contains("40 26 12")
}

test "the form asks for a name of its own, unless the trial lacks sacks" {
  var desk = Desk.at_sample()
  expect save_form(desk.press("v\r")).contains("It needs a name.")
  expect save_form(desk.press("week 1\r")).contains("The name week 1 is already taken.")

  form = save_form(desk.press(escape + "27vweek 1\r"))
  expect form.contains("Kericho BP1 4471 has only 26 sacks free.") and not form.contains("taken")
}

test "an empty trial is refused in the form" {
  var desk = Desk.at_sample()
  for keys in ["cv", "Blend 2", "\r"] {
    expect save_form(desk.press(keys)).count("The blend has no sacks in it.") == 1
  }

  _ = desk.press(escape)
  expect desk.app.book.blends.size == 1 and desk.app.book.trial.is_empty()
  _ = desk.press("u")
  expect desk.app.book.value == samples.week_book()
}

type NameKeys = List<u8> where it.size <= 12

// The trial may be sound, too large, empty, in the middle of a number, or in a book with no lots.
test "from any table, v and a name save the trial by that name, or else change nothing" (
  earlier: Choices,
  keys: NameKeys,
) {
  set_time_limit(120s)
  var desk = Desk.with_three_blends()
  for choice in earlier { desk.press_any(choice, left_out: "q") }
  for _ in 0..2 { _ = desk.press(escape) }  // A dialog may be open over the sheet.
  _ = desk.press(each("", "1.", "99", "c", "lddd\rdd"))

  before = copy desk.app.book
  name = keys.map(code => "{Char(' ' + code % 95)}").join("")
  expect desk.press("v" + name).contains("Save the trial") and desk.app.book == before
  _ = desk.press("\r")
  after = desk.app.book
  if desk.app.dialog == :save(name) {
    expect after == before
  } else {
    expect after.blends == before.blends + [SavedBlend { name: name.trim(), mix: before.trial }]
    expect after.lots == before.lots and after.held == before.held and after.trial.is_empty()
  }
}

// ## The list of blends

test "a saved blend's sacks are set aside until it's deleted" {
  var desk = Desk.with_two_lots()
  saved = desk.press(set_target + "15" + down + "15vWeek 1\r")
  expect saved.contains("Saved Week 1, and set its sacks aside.")
  expect saved.contains("8.0 20 5 ·") and saved.contains("4.0 30 15 ·")

  listed = desk.press("l")
  expect listed.contains("Week 1 30 sacks · 1,800 kg · $4,500.00 · $2.500/kg")
  expect listed.contains("15 × Kericho, 15 × Nandi")

  expect desk.press("\r").contains("8.0 20 5 !15")
  expect save_form(desk.press("v")).contains("Kericho has only 5 sacks free.")
  _ = desk.press(escape)
  expect desk.press("d").contains("Saved blends use 15 sacks of Nandi.")
  expect desk.press("ld" + escape).contains("8.0 20 20 15")
  expect desk.press("l").contains("No blends have been saved yet.")
}

test "the selected saved blend is the one that's shown and copied" {
  week = each(1..=3)
  var desk = Desk.with_three_blends()
  listed = desk.press("l" + up.repeat(3 - week))
  expect listed.contains("│ {week} × Kericho │")
  expect listed.contains("Week 1 1 sack ·") and listed.contains("Week 3 3 sacks ·")

  expect desk.press("\r").contains("The trial is now a copy of Week {week}.")
  expect desk.trial() == [week, 0] and desk.app.book.blends.size == 3
}

test "a saved blend goes by its lots and the target as they are now" {
  var desk = Desk.with_two_lots()
  _ = desk.press(set_target + "10" + down + "10vOne\r")
  _ = desk.press("e\t{erase_field}1\t\t\t{erase_field}2\rt{erase_field}5.5\r")
  listed = desk.press("l")
  expect listed.contains("One 20 sacks · 1,200 kg · $2,400.00 · $2.000/kg")
  expect listed.contains("Color 5.00 5.5–7.0") and listed.contains("0.50 too low")
}

test "a long recipe scrolls, and leaves the scores and the keys in sight" {
  var desk = Desk.new()
  for number in 1..=40 { _ = desk.press("aGarden {number}\t2\t5\t\t6\t6\t6\r1") }
  listed = desk.press(set_target + "vAll\rl")
  expect listed.contains("on target") and listed.contains("Esc close")
  expect not listed.contains("× Garden 40")
  expect desk.press("\t" + end_key).contains("× Garden 40")
  expect desk.press("\r").contains("The trial is now a copy of All.")
}

test "the selected saved blend is the one that's deleted" {
  week = each(1..=3)
  var desk = Desk.with_three_blends()
  before = copy desk.app.book.blends
  deleted = desk.press("l" + up.repeat(3 - week) + "d")
  expect deleted.contains("Deleted Week {week},")
  expect desk.press(escape).contains("8.0 20 {14 + week} ·")
  expect desk.app.book.blends == before.filter(saved => saved.name != "Week {week}")

  _ = desk.press("u")
  expect desk.app.book.blends == before
}

test "the list of blends stays open after d, even when none is left" {
  var desk = Desk.at_sample()
  _ = desk.press("c" + down.repeat(6) + "5vWeek 2\r" + up.repeat(4) + "4")
  before = copy desk.app.book
  expect desk.app.selected_lot() == before.find_lot("Kisii PD 0918")

  listed = desk.press("ld")
  expect listed.contains("Deleted Week 2, and freed its sacks. Press Esc and then u to undo.")
  expect listed.contains("Week 1 40 sacks") and listed.contains("│ 14 × Kericho BP1 4471,")

  emptied = desk.press("d")
  expect emptied.contains("Deleted Week 1,") and emptied.contains("No saved blends are left.")
  expect desk.press("d") == emptied and desk.app.book.blends.is_empty()
  expect desk.app.book.lots == before.lots and desk.app.book.trial == before.trial

  expect not desk.press(each(escape, "\r")).contains("Saved blends")
  _ = desk.press("uu")
  expect desk.app.book == before
}

test "with no saved blends, l opens the empty list, and a d after it deletes nothing" {
  var desk = Desk.with_two_lots()
  before = copy desk.app.book
  listed = desk.press("ld")
  expect listed.contains("Saved blends") and listed.contains("No blends have been saved yet.")
  expect not desk.press(each(escape, "\r")).contains("Saved blends") and desk.app.book == before
}

// Each is any byte, or else one of the keys that act in the list.
type ListKey = byte(u8) | delete | move_up | move_down | tab
type ListKeys = List<ListKey> where it.size <= 12

test "until Esc or Enter, keys in the list only delete the selected blend" (keys: ListKeys) {
  set_time_limit(120s)
  var desk = Desk.with_three_blends(), weeks: List<Int> = [1, 2, 3], selected = 2
  _ = desk.press(down + "4l")  // Nandi is in no blend, so nothing would stop its deletion.
  before = copy desk.app.book
  for key in keys {
    typed = match key {
      :byte(code) => "{Char(' ' + code % 95)}"
      :delete => "d"
      :move_up => up
      :move_down => down
      :tab => "\t\t"
    }

    if typed == "d" and not weeks.is_empty() { _ = weeks.remove(selected) }
    if typed == up { selected -= 1 }
    if typed == down { selected += 1 }
    selected = max(min(selected, weeks.size - 1), 0)

    shown = desk.press(typed)
    expect desk.app.book.lots == before.lots and desk.app.book.trial == before.trial
    expect desk.app.book.blends.map(saved => copy saved.name) == weeks.map(week => "Week {week}")
    expect shown.contains("Saved blends")
    if weeks.get(selected) is some(week) { expect shown.contains("│ {week} × Kericho │") }
  }
}

// Follows "Try it" in README.md, with the real main. If this has to change, so does that.
import server/scenarios { write_file }
import ./key_codes { escape }
import ./machine { book_file, on_machine, open, press, quit, saved_book, screen }
import ./samples

test "the example in README.md runs as shown" with scenarios {
  on_machine(() => {
    write_file(book_file, samples.week)
    program = open()
    expect screen(program).contains("40 sacks · 2,792 kg · $7,989.72 · $2.862/kg")

    press(program, "s", "saves $561.10")
    press(program, "\r", "That's now the trial.")
    expect screen(program).contains("$2.656/kg")

    press(program, "b", "bid 3.32")
    press(program, "\r", "What did you pay?")
    press(program, "3.10\r", "Won Embu BP1 7708 at $3.10.")
    expect screen(program).contains("$2.546/kg")

    press(program, escape, "held 3.10")
    press(program, "vWeek 2\r", "Saved Week 2, and set its sacks aside.")
    expect quit(program) == 0 and saved_book().blends.size == 2
  })
}

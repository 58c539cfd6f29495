// These tests run the real main on a fake terminal. Time is simulated, so waiting takes no time.
import sockets { FakeSignals }
import system { FakeDisk, FakeEnv, FakeLog, FakeStdin, FakeStdout }
import unix { FakeTerminal }

with Env = FakeEnv.new(),
  Fs, Disk = FakeDisk.new(),
  Log = FakeLog.new(),
  Signals = FakeSignals.new(),
  Stdin = FakeStdin { input: [], stays_open: true },
  Stdout, Console = FakeStdout.new(),
  Terminal = FakeTerminal.new()

test "q quits, and the terminal is put back" {
  // If the q were lost, the program would rightly keep running.
  run_as_written()
  Stdin.after(1s, "o")
  Stdin.after(2s, "q")
  expect main() == 0 and Terminal.mode is :normal
  expect Stdout.out.contains("Ida")
}

test "Ctrl-C isn't a success" {
  run_as_written()
  Stdin.after(1s, "\x03")
  expect main() == 130
}

test "the terminal is put back after SIGTERM" {
  run_as_written()  // If the signal were lost, the program would rightly keep running.
  Signals.after(1s, :term)
  _ = main()
  expect Terminal.mode is :normal and Signals.exit_signal == :term
}

test "it says so if there's no terminal" {
  Terminal.attached = false
  expect main() == 1 and Log.lines.any(line => line.contains("can't use the terminal"))
}

test "it shows the file that's named" {
  run_as_written()
  Env.arguments = ["talk.txt"]
  Fs.files["talk.txt"] = copy "Marmalade.".bytes
  Stdin.after(1s, "q")
  expect main() == 0 and Stdout.out.contains("Marmalade.")
}

test "a file that's missing, empty or wrongly tagged is refused" {
  Fs.files["empty.txt"] = []
  Fs.files["wrong.txt"] = copy "Words.\n@about fire".bytes
  (name, message) = each(
    ("missing.txt", "no such file"),
    ("empty.txt", "the interview has no passages"),
    ("wrong.txt", "line 2: no @event is named fire"),
  )
  Env.arguments = [name]
  expect main() == 1 and Log.lines.any(line => line.contains(message))
}

// Returns the exit code, for a reader who quits at once.
fn run_on(text: Str) -> u8 {
  run_as_written()
  Env.arguments = ["talk.txt"]
  Fs.files["talk.txt"] = copy text.bytes
  Stdin.after(1s, "q")
  main()
}

const six_lines = "@event flood\n\nIt was fifty.\n@clue flood in 1950\n\nNo, fifty-two.\n"

test "a tag that would pass for speech is refused" {
  line = each(
    "  @clue flood in 1952",
    "\t@note unsure",
    " @aside A slip",
    ` @record flood in 1949 "Gazette"`,
    "Yes.\u{2028}@clue flood in 1952",
    "Yes.\r@clue flood in 1952",
  )
  expect run_on(six_lines + line) == 1
  expect Log.lines.size == 1 and Log.lines[0].contains("line 7: ")
}

test "a tag within a line of speech is refused, in capitals or not" {
  line = each(
    "We married. @clue a in 1950",
    "We married.@about a",
    "We married. @note",
    "  @Clue a in 1950",
  )
  expect run_on("@event a\n{line}") == 1 and Log.lines.size == 1
  expect Log.lines[0].contains("line 2: ")
    and Log.lines[0].contains("a tag needs a line of its own")
}

test "any other @ is speech, and a tag's own text can name a tag" {
  speech =
    each("Write to ida@record.example today.", "Eggs were 3 @ a dime.", "Ask @notebook about it.")
  text = "{speech}\n@note Add a @clue here"
  expect run_on(text) == 0 and interview.parse(text).passages[0].words == speech
}

test "any other word that begins with @ is speech after a space" {
  expect run_on(six_lines + " @notebook") == 0 and Stdout.out.contains("@notebook")
}

test "speech that would vanish into a tag is refused" {
  expect run_on("It rained.\n@note check\u{b}Then the water came in.") == 1
  expect Log.lines.size == 1 and Log.lines[0].contains("line 2: ")
}

test "records that clash are refused, with just their lines" {
  records = ["1949", "1945-1955", "1950"].map(years => "@record flood in {years} \"Gazette\"\n")
  expect run_on("@event flood\n{records.join("")}\nIt rained.") == 1
  expect Log.lines.size == 2
    and Log.lines[0].contains("line 2: ")
    and Log.lines[1].contains("line 4: ")
}

test "a mistaken @interviewed is refused, with its line" {
  lines = each(
    "\n@interviewed",
    "\n@interviewed 85",
    "\n@interviewed 1984-1985",
    "@interviewed 1985\n@interviewed 1985",
    "\n @interviewed 1985",
  )
  expect run_on(six_lines + lines) == 1
  expect Log.lines.size == 1 and Log.lines[0].contains("line 8: ")
}

test "each event with a comma or a quotation mark in its name is refused" {
  expect run_on("@event a,b\n@event a\"b") == 1 and Log.lines.size == 2
  for at, line in Log.lines {
    expect line.contains(
      "line {at + 1}: an event needs a name that isn't a number, and has no comma or quote"
    )
  }
}

test "a file that isn't UTF-8 is refused" {
  Env.arguments = ["talk.txt"]
  Fs.files["talk.txt"] = ['C', 'a', 'f', 0xe9, '.']
  expect main() == 1 and Log.lines.any(line => line.contains("it isn't UTF-8 text"))
}

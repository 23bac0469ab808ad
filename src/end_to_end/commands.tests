// Runs the tool's commands on a simulated machine, and reads what they print and save.
import exec { Exec }
import server/scenarios { CommandResult, main_host, read_file, run_command }

with scenarios

pub fn refusal(message: Str) -> CommandResult {
  CommandResult { exit_code: 2, stderr: "referee: {message}\n" }
}

// Runs a command that has to succeed, and returns what it prints above the table.
pub fn games_played(command: Str) -> List<Text> {
  result = run_command(command)
  expect (result.exit_code, result.stderr) == (0, "")
  result.stdout.cut_text("\n\nPlace").0.lines().map(line => Text(line))
}

pub fn expect_printed(command: Str, lines: [Text], rows: [Text]) {
  heading = "Place  Program  Points  Won  Drawn  Lost  Set aside"
  expect run_command(command)
    == CommandResult { stdout: "{lines.join("\n")}\n\n{heading}\n{rows.join("\n")}\n" }
}

pub const play_two = "play A.json B.json --out results"

pub const one_win_each: List<Text> = [
  "    1  A           1.0    1      0     1          0",
  "    1  B           1.0    1      0     1          0",
]

pub const both_set_aside: List<Text> = [
  "    1  A           0.0    0      0     0          2",
  "    1  B           0.0    0      0     0          2",
]

// Plays A against B. Both games have to be won by White, or else set aside for this reason.
pub fn expect_both_games(reason: Str?) {
  (summary, rows) = if reason is some(given) {
    (Text("set aside: {given}"), both_set_aside)
  } else {
    (Text("1-0"), one_win_each)
  }

  lines = ["Game 1 of 2: A - B: {summary}", "Game 2 of 2: B - A: {summary}"]
  expect_printed(play_two, lines, rows)
}

pub fn expect_in_disputed_record(number: Int, phrases: [Text]) {
  saved = read_file("results/disputed/game-00{number}.txt") else ""
  for phrase in phrases { expect saved.contains(phrase) }
}

// Every file below the folder, by its path from there.
pub fn files_in(folder: Str) -> Map<Text, Text> {
  main_host().edit_disk(disk => {
    var found = Map<Text, Text>()
    for path, contents in disk.files {
      if path.strip_prefix("{folder}/") is some(name) { found[name] = contents.utf8_lossy() }
    }

    found
  })
}

// The command has to be refused, start no program and leave the folder as it was.
pub fn expect_refused(command: Str, message: Str) {
  (files, starts) = (files_in("results"), Exec.calls.size)
  expect run_command(command) == refusal(message)
  expect (files_in("results"), Exec.calls.size) == (files, starts)
}

pub fn records_in(folder: Str) -> Map<Text, Text> {
  files_in(folder).filter((path, _) => path.trim_prefix("disputed/").starts_with("game-"))
}

// What standings.txt has to list, going by the records alone.
pub fn rows_from_records(records: Map<Text, Text>) -> List<Text> {
  var latest = Map<Text, (Int, Text)>()
  for _, text in records {
    fields = text.lines()[..5].map(line => Text(line.cut(' ').1 else ""))
    [title, opening, white, black, result] = fields else panic("there are five")
    (game, digits) = title.cut_text(", attempt ")
    attempt = digits?.to_int() else 1
    var row = "{game} {white.cut(',').0} {black.cut(',').0} {opening} {result}"
    if attempt > 1 { row.add(" (attempt {attempt})") }
    if attempt > (latest.get(game)?.0 else 0) { latest[game] = (attempt, row) }
  }

  latest.map((_, found) => found.1).sorted()
}

pub fn listed_rows(folder: Str) -> List<Text> {
  saved = read_file("{folder}/standings.txt") else ""
  (saved.cut_text("Result\n").1 else "").lines().map(line => line.words().list().join(" "))
}

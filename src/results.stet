// A tournament's folder: its records, its standings and the ledger that lets it go on.
import crc
import file_trees
import io
import json { Json }
import ./ledger { Attempt, Ledger, Terms }

const ledger_file = "tournament.json"
const standings_file = "standings.txt"

// An attempt is saved as pending before its record is. So saving the record is the one step that
// makes it count, and a run can be stopped anywhere.
data Saved { ledger: Ledger, pending: Pending? = none }
data Pending { game: Size, attempt: Attempt }

Saved is Json { is_saved = true }

// What tournament.json holds. Its contents are a Saved.
data Sealed { checksum: u32, contents: json.RawJson }

Sealed is Json { is_saved = true }

// While this exists, no other run can use the folder.
pub type Results { folder: io.Folder, lock: io.Lock, pub readonly ledger: Ledger }

pub type Refusal = not_empty | in_use | no_tournament | damaged(problem: Text)

fn lock_folder(folder: io.Folder) -> io.Lock {
  folder.lock(wait: 0s) catch io.Error { reason: :busy, .. } { fail Refusal.in_use }
}

pub fn create(path: Path, take terms: Terms) -> Results {
  folder = io.Folder.open_or_create(path)
  lock = lock_folder(folder)

  // A run that was killed during its first save leaves just an unfinished file.
  if not folder.list_names().all(name => file_trees.is_unfinished(name)) { fail Refusal.not_empty }
  Results { folder, lock, ledger: Ledger(terms) }
}

// This changes nothing in the folder.
pub fn open(path: Path) -> Results {
  folder = io.Folder.open_to_edit(path) catch io.Error { reason: :missing | :not_folder, .. } {
    fail Refusal.no_tournament
  }

  lock = lock_folder(folder)
  contents = read_if_there(folder, ledger_file) else fail Refusal.no_tournament
  saved = decode(contents)
  var found = saved.ledger
  if saved.pending is some(Pending { game, attempt })
      and read_if_there(folder, next_record_path(found, game, attempt)) is not none {
    found.add(game, attempt)

    // Its run may have been killed before the record's name was safe from a power cut.
    folder.sync(if attempt.score is none { "disputed" } else { "" })
  }

  check_records(folder, found)
  Results { folder, lock, ledger: found }
}

fn read_if_there(folder: io.Folder, path: Str) -> List<u8>? {
  folder.read(path) catch io.Error { reason: :missing | :not_folder, .. } { return none }
}

fn altered(path: Str) -> Refusal { :damaged("{path} has been cut short or changed") }

// Brings the saved ledger and the standings up to date.
pub fn Results.save(self) {
  @folder.save(ledger_file, encode(Saved { ledger: @ledger }))
  @folder.save(standings_file, @ledger.report())
}

pub fn Results.add(edit self, game: Size, take attempt: Attempt, text: Str) {
  require @ledger.may_play(game)
  claim if succeeds {
    ledger.has_one_more(old @ledger, @ledger, game) and @ledger.games[game].latest == attempt
  }

  // An attempt never counts before its record has been saved.
  claim before Ledger.add(_, _, _) { io.Folder.save_new(_, _, text.bytes, _, _) returned _ }

  @folder.save(ledger_file, encode(Saved { ledger: @ledger, pending: Pending { game, attempt } }))
  if attempt.score is none { @folder.make_folders("disputed") }
  @folder.save_new(next_record_path(@ledger, game, attempt), text)
  @ledger.add(game, attempt)
  @save()
}

pub fn checksum(contents: [u8]) -> u32 { crc.crc32(0, contents) }

fn record_path(game: Size, attempt_number: Int, attempt: Attempt) -> Text {
  place = if attempt.score is none { "disputed/" } else { "" }
  suffix: Text = if attempt_number > 1 { "-{attempt_number}" } else { "" }
  "{place}game-{(game + 1).zero_pad(3)}{suffix}.txt"
}

fn next_record_path(so_far: Ledger, game: Size, attempt: Attempt) -> Text {
  record_path(game, so_far.attempt_count(game) + 1, attempt)
}

// A teacher's own file, such as game-003-notes.txt, isn't.
fn is_named_like_record(name: Str) -> Bool {
  numbers = name.strip_prefix("game-")?.strip_suffix(".txt") else return false
  numbers.split('-').all(number => number.parse_digits(10) is not none)
}

// The folder has to hold the ledger's records as they were saved, and no others.
fn check_records(folder: io.Folder, found: Ledger) {
  var expected = Set<Text>()
  for game, played in found.games {
    for index, attempt in played.earlier + [played.latest] {
      path = record_path(game, index + 1, attempt)
      contents = read_if_there(folder, path) else fail Refusal.damaged("{path} is missing")
      if checksum(contents) != attempt.checksum { fail altered(path) }
      expected.add(path)
    }
  }

  for (place, prefix) in [("", ""), ("disputed", "disputed/")] {
    names = folder.list_names(place) catch io.Error { reason: :missing | :not_folder, .. } {
      continue
    }

    for name in names {
      if is_named_like_record(name) and not expected.has("{prefix}{name}") {
        fail Refusal.damaged("{prefix}{name} isn't one of its records")
      }
    }
  }
}

fn encode(saved: Saved) -> Text {
  contents = json.encode_raw(saved)
  json.encode(Sealed { checksum: checksum(contents.text()), contents })
}

fn decode(file: [u8]) -> Saved {
  sealed = json.decode_saved<Sealed>(file) catch _ { fail altered(ledger_file) }
  contents = sealed.contents.text()
  if checksum(contents) != sealed.checksum { fail altered(ledger_file) }
  saved = json.decode_saved<Saved>(contents) catch _ { fail altered(ledger_file) }
  if not saved.fits_schedule() { fail altered(ledger_file) }
  saved
}

fn Saved.fits_schedule(self) -> Bool {
  total = @ledger.terms.pairings().size
  if @ledger.games.size > total { return false }
  pending = @pending else return true
  pending.game < total and @ledger.may_play(pending.game)
}

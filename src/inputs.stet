// Loads the files that a teacher supplies, which are profiles and openings, and says what's wrong
// with them.
import cli
import io
import json
import system
import unicode
import ./dialect
import ./ledger { Program }
import ./player { Entrant }
import ./profile { Profile }
import ./schedule { Opening }

pub data BadInput { message: Text }

// For a profile that's named on the command line.
pub fn entrant_from_argument(file: cli.File) -> Entrant {
  load_profile(file.text(), file.path(), "{file.setting().parent_folder()}")
}

// For a program that a saved tournament names. Its profile is read afresh, and has to give the same
// name.
pub fn entrant_from_ledger(program: Program) -> Entrant {
  file_name = program.profile.cut_last('/').1 else program.profile
  path = system.any_path("{program.folder}/{file_name}")
  entrant = load_profile(program.profile, path, system.any_path(program.folder))
  name = entrant.profile.name
  if name != program.name {
    fail BadInput { message: "{program.profile}: {program.name} has been renamed to {name}" }
  }

  entrant
}

// How a saved tournament will name this entrant.
pub fn program_of(file: cli.File, entrant: Entrant) -> Program {
  folder = io.real_path(entrant.folder) catch e { fail BadInput { message: e.unquoted() } }
  Program { name: entrant.profile.name, profile: file.text(), folder }
}

// Messages call the profile `name`, and its program runs in `folder`.
fn load_profile(name: Str, path: Path, folder: Path) -> Entrant {
  source = json.decode_strict<Profile>(read_input(name, path)) catch json.Error(e) {
    fail BadInput { message: "{name}: {e}" }
  }

  dialect.check(source) catch mistake {
    fail BadInput { message: "{name}: \"{mistake.field}\": {mistake.problem}" }
  }

  entrant = Entrant { profile: source, folder }
  entrant.check_exists()
  entrant
}

fn read_input(name: Str, path: Path) -> Text {
  io.read_text(path) catch e {
    named = io.Error { ..e, path: e.path.replace(path.display(), name) }
    fail BadInput { message: named.unquoted() }
  }
}

pub fn load_openings(file: cli.File) -> List<Opening> {
  schedule.parse_openings(read_input(file.text(), file.path())) catch schedule.Mistake(mistake) {
    problem = match mistake {
      :bad_move(line, word) => "line {line}: \"{word}\" isn't a pit from 1 to 9"
      :no_openings => "it has no openings"
    }

    fail BadInput { message: "{file.text()}: {problem}" }
  }
}

pub fn check_entrants(entrants: [Entrant], openings: [Opening]) {
  var names = Set<Text>()
  for entrant in entrants {
    name = entrant.profile.name
    if not names.add(unicode.name_key(name)) {
      fail BadInput { message: "two programs are named {name}" }
    }

    if entrant.profile.openings is none and openings.any(opening => not opening.is_empty()) {
      fail BadInput { message: "the profile of {name} doesn't say how to enter an opening" }
    }
  }
}

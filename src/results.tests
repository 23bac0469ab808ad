import ./ledger { Program }

fn saved_with(time: Duration, name: Str) -> Saved {
  programs = List.filled(2, Program { name, profile: "a.json", folder: "/school" })
  Saved { ledger: Ledger(Terms { programs, openings: [[7, 9]], time, patience: time }) }
}

test "any time and name are read back exactly" (time: Duration, name: Text) {
  expect decode(encode(saved_with(time, name))) == saved_with(time, name)
}

test "the shortest and longest times are read back exactly" {
  saved = saved_with(each(1us, ((1 << 60) - 1) * 1us, (1 << 60) * 1us), "Aru")
  expect decode(encode(saved)) == saved
}

test "a ledger that's cut or changed anywhere is damaged" {
  whole = encode(saved_with(5m, "Aru")).into_bytes()
  for at in 0..whole.size {
    var changed = copy whole
    changed[at] ^= 1
    expect decode(changed) fails Refusal.damaged(_)
    expect decode(whole[..at]) fails Refusal.damaged(_)
  }
}

test "a ledger with more games than its schedule is damaged" {
  var saved = saved_with(5m, "Aru")
  for game in 0..3 {
    saved.ledger.add(game, Attempt { score: :draw, summary: "1/2-1/2", checksum: 0 })
  }

  expect decode(encode(saved)) fails Refusal.damaged(_)
}

test "a tournament that was saved before there was --stop-at-82 goes on without it" {
  saved = decode(
    `{"checksum":1695032500,"contents":{"ledger":{"terms":{"programs":[{"name":"Aru","profile":"aru.json","folder":"/school"},{"name":"Bek","profile":"bek.json","folder":"/school"}],"openings":[[]],"time":300,"patience":10},"games":[{"earlier":[],"latest":{"score":"black_wins","summary":"0-1","checksum":2155773816}}]}}}`
  )
  expect saved.ledger.games.size == 1 and not saved.ledger.terms.stop_at_82
}

// A letter is a fingerprint. A game that ends with "." was retired there, and each "?" before that
// is a tick that it played but never sent a fingerprint for.
fn judged(games: [Str]) -> Referee {
  var referee = Referee.new(games.size)
  for seat, game in games {
    letters = game.trim_chars(ascii_set("?."))
    referee.accept(seat, Run { first: 0, items: letters.bytes.map(letter => u64(letter)) })
    if game.ends_with(".") { referee.retire(seat, game.size - 1) }
    while referee.judge_next() {}
  }

  referee
}

fn findings(games: [Str]) -> Text {
  lines = judged(games).verdicts().findings.map(finding => match finding {
    :drifted(seat, tick) => "{seat} at {tick}"
    :split(tick) => "split at {tick}"
  })

  lines.join(", ")
}

expect findings(["abc", "abc", "abc"]) == ""
expect findings(["abc", "axy", "abc"]) == "1 at 1"
expect findings(["xyz", "abc", "abc"]) == "0 at 0"
expect findings(["abc", "abx", "abc", "ayz", "abc"]) == "1 at 2, 3 at 1"
expect findings(["ab", "ax", "ab", "ay", "ab"]) == "1 at 1, 3 at 1"

// Half isn't a majority, and nor is the largest group.
expect findings(["abc", "axy"]) == "split at 1"
expect findings(["ab", "ab", "ax", "ax"]) == "split at 1"
expect findings(["ab", "ab", "ax", "ay"]) == "split at 1"

// A player who vanished counts for the ticks that they played, and no others.
expect findings(["ab", "ab", "ax", "a?."]) == "split at 1"
expect findings(["ab", "ab", "ax", "a."]) == "2 at 1"
expect findings(["ab", "a?.", "a?."]) == ""

// Players who leave don't hand the majority to a game that drifted, or to one side of a split.
expect findings(["ab.", "ab.", "abc", "axy", "axy"]) == "3 at 1, 4 at 1"
expect findings(["ab.", "abc", "axy", "axy"]) == "split at 1"

// A player who has been named can't complete a majority, and doesn't make one easier to reach.
expect findings(["abc", "abc", "aby", "axc", "abz"]) == "3 at 1, split at 2"
expect findings(["abc", "abc", "aby", "axw"]) == "3 at 1, split at 2"

test "a tick waits for the last fingerprint" {
  expect judged(["abc", "abc", "a"]).checked == 1
  expect findings(["ab", "ax", "a"]) == ""
}

test "a drift records both fingerprints" {
  expect judged(["ab", "ax", "ab"]).witnesses[1].drift == Drift { tick: 1, own: 'x', agreed: 'b' }
}

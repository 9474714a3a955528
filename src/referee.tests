// A letter is a fingerprint. A game that ends with "." was retired there, and each "?" is a tick
// that it played but never sent a fingerprint for. Each "-" is one that it was away for.
fn judged(games: [Str]) -> Referee {
  var referee = Referee.new(games.size)
  for seat, game in games {
    for tick, mark in game.bytes {
      is_away = referee.witnesses[seat].retired_at is not none
      if mark is '.' | '-' and not is_away { referee.retire(seat, tick) }
      if mark is '.' | '-' | '?' { continue }
      if is_away { referee.bring_back(seat, tick) }
      referee.accept(seat, Run { first: tick, items: [u64(mark)] })
    }

    while referee.judge_next() {}
  }

  referee
}

fn findings(games: [Str]) -> Text {
  lines = judged(games).verdicts().findings.map(finding => match finding {
    :drifted(seat, tick) => "{seat} at {tick}"
    :split(tick) => "split at {tick}"
  })

  lines.join(", ")
}

expect findings(["abc", "abc", "abc"]) == ""
expect findings(["abc", "axy", "abc"]) == "1 at 1"
expect findings(["xyz", "abc", "abc"]) == "0 at 0"
expect findings(["abc", "abx", "abc", "ayz", "abc"]) == "1 at 2, 3 at 1"
expect findings(["ab", "ax", "ab", "ay", "ab"]) == "1 at 1, 3 at 1"

// Half isn't a majority, and nor is the largest group.
expect findings(["abc", "axy"]) == "split at 1"
expect findings(["ab", "ab", "ax", "ax"]) == "split at 1"
expect findings(["ab", "ab", "ax", "ay"]) == "split at 1"

// A player who vanished counts for the ticks that they played, and no others.
expect findings(["ab", "ab", "ax", "a?."]) == "split at 1"
expect findings(["ab", "ab", "ax", "a."]) == "2 at 1"
expect findings(["ab", "a?.", "a?."]) == ""

// Players who leave don't hand the majority to a game that drifted, or to one side of a split.
expect findings(["ab.", "ab.", "abc", "axy", "axy"]) == "3 at 1, 4 at 1"
expect findings(["ab.", "abc", "axy", "axy"]) == "split at 1"

// A player who has been named can't complete a majority, and doesn't make one easier to reach.
expect findings(["abc", "abc", "aby", "axc", "abz"]) == "3 at 1, split at 2"
expect findings(["abc", "abc", "aby", "axw"]) == "3 at 1, split at 2"

// A player who has come back counts for the ticks that they played, and votes again.
expect findings(["a--d", "abcd", "abcd", "axyz"]) == "3 at 1"
expect findings(["a?-d", "abcd", "abcd", "axyz"]) == "split at 1"
expect findings(["a-c-e", "abcde", "abcde", "axyzw"]) == "3 at 1"
expect findings(["a-c-e", "abcde", "abcde", "abxyz"]) == "3 at 2"
expect findings(["a--x", "abcd", "abcd"]) == "0 at 3"
expect findings(["a--d", "abcd", "abcx"]) == "2 at 3"

// Coming back clears nobody's name.
expect findings(["x--d", "abcd", "abcx"]) == "0 at 0, split at 3"

test "a player who has just come back is waiting for nobody's fingerprint" {
  var referee = judged(["a.", "a", "a"])
  referee.bring_back(0, 5)
  expect not referee.has_unjudged_fingerprint()

  referee.accept(0, Run { first: 5, items: [1] })
  expect referee.has_unjudged_fingerprint()
}

test "a tick waits for the last fingerprint" {
  expect judged(["abc", "abc", "a"]).checked == 1
  expect findings(["ab", "ax", "a"]) == ""
}

test "a drift records both fingerprints" {
  expect judged(["ab", "ax", "ab"]).witnesses[1].drift == Drift { tick: 1, own: 'x', agreed: 'b' }
}

// Compares the players' fingerprints tick by tick, to find where their games first diverged.
import ./messages { Finding, Verdicts }
import ./tape { Tape }
import ./terms { PlayerCount, max_players }
import ./turn { Fingerprint, Run, Tick }

pub data Drift { tick: Tick, own: Fingerprint, agreed: Fingerprint }

// A player was retired at `from`, and came back at `until`.
pub data Absence { from: Tick, until: Tick }

pub type Witness {
  pub readonly fingerprints: Tape<Fingerprint>,
  pub readonly retired_at: Tick? = none,
  pub readonly absences: List<Absence> = [],  // those that are over
  pub readonly drift: Drift? = none,
}
  claim if @retired_at is some(tick) { @fingerprints.end <= tick }
  claim every absence in @absences { absence.until <= @fingerprints.end }

  // Nobody has a say in a tick that they were away for.
  claim every tick in 0..@fingerprints.end {
    if was_away(@absences, tick) { @fingerprints.history[tick] is none }
  }

pub spec fn was_away(absences: [Absence], tick: Int) -> Bool {
  any absence in absences { absence.from <= tick < absence.until }
}

pub type Referee {
  pub readonly witnesses: List<Witness>,  // one for each seat
  pub readonly checked: Tick = 0,         // how many ticks have been judged

  // Where the games parted with no majority. Nobody is named after that, since a side could win its
  // majority just because the other side had left.
  pub readonly split_at: Tick? = none,
}
  claim @witnesses.size <= max_players
  claim every witness in @witnesses { witness.fingerprints.start <= @checked }
  claim every witness in @witnesses {
    witness.retired_at is not none or @checked <= witness.fingerprints.end
  }

  // A player is named only if most of that tick's players voted for one other fingerprint.
  claim every witness in @witnesses {
    if witness.drift is some(drift) {
      drift.tick < @checked
        and witness.fingerprints.at(drift.tick) == drift.own
        and drift.own != drift.agreed
        and is_majority(@witnesses, drift.tick, drift.agreed)
    }
  }

  // No difference is missed or dated too late: until a split, all who aren't named yet agree.
  claim every tick in 0..(@split_at else @checked) { all_agree(@witnesses, tick) }

  // A split is never a false alarm, and never lets off a player who was outvoted.
  claim if @split_at is some(tick) { tick < @checked and not all_agree(@witnesses, tick) }
  claim if @split_at is some(tick) {
    every fingerprint: Fingerprint { not is_majority(@witnesses, tick, fingerprint) }
  }

  // Nobody is named at a split, or after it.
  claim every witness in @witnesses {
    if witness.drift is some(drift) and @split_at is some(tick) { drift.tick < tick }
  }

  // Nothing that has been sent or found is ever taken back.
  claim every method { @follows(old self) }

pub spec fn Referee.follows(self, before: Referee) -> Bool {
  @checked >= before.checked
    and (before.split_at is none or @split_at == before.split_at)
    and @witnesses.size == before.witnesses.size
    and every seat, witness in before.witnesses {
      witness.fingerprints.history.is_prefix_of(@witnesses[seat].fingerprints.history)
        and (witness.drift is none or @witnesses[seat].drift == witness.drift)
    }
}

// Until a split, whoever is outvoted at a tick that has been judged is named at that tick.
pub proof fn outvoted_is_named(referee: Referee, seat: Size, tick: Tick, agreed: Fingerprint) {
  require seat < referee.witnesses.size, tick < referee.checked
  require referee.split_at is not some(split) or tick <= split
  require is_majority(referee.witnesses, tick, agreed)

  claim if vote_at(referee.witnesses[seat], tick) is some(own) and own != agreed {
    referee.witnesses[seat].drift == Drift { tick, own, agreed }
  }

  spec witnesses = referee.witnesses
  prove every other: Fingerprint { other == agreed or not is_majority(witnesses, tick, other) } by {
    if other != agreed { one_majority(witnesses, tick, agreed, other) }
  }
}

proof fn one_majority(witnesses: [Witness], tick: Tick, a: Fingerprint, b: Fingerprint) {
  require a != b
  claim not (is_majority(witnesses, tick, a) and is_majority(witnesses, tick, b))

  prove witnesses.count(witness => vote_at(witness, tick) == a)
      + witnesses.count(witness => vote_at(witness, tick) == b)
    <= witnesses.count(witness => is_player_at(witness, tick))
}

// A player who was named at an earlier tick has no vote, but still counts as one of the players.
spec fn is_majority(witnesses: [Witness], tick: Int, fingerprint: Fingerprint) -> Bool {
  2 * witnesses.count(witness => vote_at(witness, tick) == fingerprint)
    > witnesses.count(witness => is_player_at(witness, tick))
}

spec fn is_player_at(witness: Witness, tick: Int) -> Bool {
  not (witness.retired_at is some(end) and end <= tick) and not was_away(witness.absences, tick)
}

spec fn vote_at(witness: Witness, tick: Int) -> Fingerprint? {
  if witness.drift is some(drift) and drift.tick < tick { return none }
  witness.fingerprints.at(tick)
}

spec fn all_agree(witnesses: [Witness], tick: Int) -> Bool {
  every a in witnesses {
    every b in witnesses {
      if is_in_step(a, tick) and is_in_step(b, tick) {
        a.fingerprints.at(tick) == b.fingerprints.at(tick)
      }
    }
  }
}

spec fn is_in_step(witness: Witness, tick: Int) -> Bool {
  witness.fingerprints.at(tick) is not none
    and not (witness.drift is some(drift) and drift.tick <= tick)
}

pub fn Referee.new(players: PlayerCount) -> Referee {
  claim result.witnesses.size == players

  Referee { witnesses: List.filled(players, Witness { fingerprints: Tape.new() }) }
}

pub fn Referee.can_accept(self, seat: Size, fingerprints: Run<Fingerprint>) -> Bool {
  require seat < @witnesses.size

  @witnesses[seat].retired_at is none and fingerprints.first <= @witnesses[seat].fingerprints.end
}

pub fn Referee.accept(edit self, seat: Size, fingerprints: Run<Fingerprint>) {
  require seat < @witnesses.size, @can_accept(seat, fingerprints)

  // The new fingerprints are recorded at their ticks, as this player's alone.
  claim every other in 0..@witnesses.size {
    other == seat or identical(@witnesses[other], (old @witnesses)[other])
  }

  claim every tick in (old @witnesses)[seat].fingerprints.end..fingerprints.end() {
    @witnesses[seat].fingerprints.at(tick) == fingerprints.items[tick - fingerprints.first]
  }

  @witnesses[seat].fingerprints.merge(fingerprints)
}

// `tick` is the first that's played without this player.
pub fn Referee.retire(edit self, seat: Size, tick: Tick) {
  require seat < @witnesses.size, @witnesses[seat].retired_at is none
  require @witnesses[seat].fingerprints.end <= tick

  @witnesses[seat].retired_at = tick
}

// `tick` is the first that's played with this player again. They owe nothing for earlier ones.
pub fn Referee.bring_back(edit self, seat: Size, tick: Tick) {
  require seat < @witnesses.size, @checked <= tick
  require @witnesses[seat].retired_at is some(from) and from <= tick

  claim @checked == old @checked
  claim every other in 0..@witnesses.size {
    other == seat or identical(@witnesses[other], (old @witnesses)[other])
  }

  spec before = (old @witnesses)[seat]
  claim @witnesses[seat].retired_at is none
  claim @witnesses[seat].fingerprints.history == tape.skipped(before.fingerprints.history, tick)
  claim before.retired_at is some(from)
    and @witnesses[seat].absences == before.absences + [Absence { from, until: tick }]

  edit witness = @witnesses[seat]
  from = witness.retired_at else panic("only a retired player comes back")
  witness.fingerprints.skip_to(tick, start: @checked)
  witness.absences.push(Absence { from, until: tick })
  witness.retired_at = none
}

// Whether some player who is still playing has sent a fingerprint that isn't judged yet.
pub fn Referee.has_unjudged_fingerprint(self) -> Bool {
  claim result == any witness in @witnesses {
    witness.retired_at is none and tape.has_any_from(witness.fingerprints.history, @checked)
  }

  @witnesses.any(
    witness => witness.retired_at is none and witness.fingerprints.has_any_from(@checked)
  )
}

// Judges the next tick if no more fingerprints can come for it, and returns whether it did.
pub fn Referee.judge_next(edit self) -> Bool {
  claim result
    == ((any witness in old @witnesses { witness.fingerprints.end > old @checked })
      and every witness in old @witnesses {
        witness.retired_at is not none or witness.fingerprints.end > old @checked
      })

  claim @checked == old @checked + Int(result)
  claim every seat, witness in old @witnesses {
    @witnesses[seat].fingerprints.history == witness.fingerprints.history
  }

  tick = @checked
  spec before = @witnesses
  if @witnesses.all(witness => witness.fingerprints.end <= tick) { return false }
  if @witnesses.any(witness => witness.owes(tick)) { return false }
  if @split_at is none {
    if majority(@witnesses, tick) is some(agreed) {
      for edit witness in @witnesses {
        if witness.vote(tick) is some(own) and own != agreed {
          witness.drift = Drift { tick, own, agreed }
        }
      }
    } else if has_disagreement(@witnesses, tick) {
      @split_at = tick
    }
  }

  for edit witness in @witnesses {
    witness.fingerprints.forget_before(min(tick, witness.fingerprints.end))
  }

  prove every past in 0..=tick {
    every fingerprint: Fingerprint {
      is_majority(@witnesses, past, fingerprint) == is_majority(before, past, fingerprint)
    }
  }

  @checked += 1
  true
}

// What the players are told.
pub fn Referee.verdicts(self) -> Verdicts {
  claim result.checked == @checked
  claim every finding in result.findings {
    match finding {
      :drifted(seat, tick) => seat < @witnesses.size and @witnesses[seat].drift?.tick == tick
      :split(tick) => @split_at == tick
    }
  }

  // None is left out.
  claim every seat, witness in @witnesses {
    if witness.drift is some(drift) { result.findings.has(:drifted(u8(seat), drift.tick)) }
  }

  claim if @split_at is some(tick) { result.findings.has(:split(tick)) }

  var findings = List<Finding>()
  for seat, witness in @witnesses {
    if witness.drift is some(drift) { findings.push(:drifted(u8(seat), drift.tick)) }
  }

  if @split_at is some(tick) { findings.push(:split(tick)) }
  Verdicts { checked: @checked, findings }
}

fn Witness.owes(self, tick: Tick) -> Bool { @retired_at is none and @fingerprints.end <= tick }

fn Witness.played(self, tick: Tick) -> Bool {
  claim result == is_player_at(self, tick)

  (@retired_at is not some(end) or tick < end)
    and @absences.all(absence => tick < absence.from or absence.until <= tick)
}

// A game that has drifted has no say. Otherwise several that drifted together could later outvote
// one that never did.
fn Witness.vote(self, tick: Tick) -> Fingerprint? {
  require @fingerprints.start <= tick

  if @drift is none { @fingerprints.get(tick) } else { none }
}

fn majority(witnesses: [Witness], tick: Tick) -> Fingerprint? {
  require witnesses.all(witness => witness.fingerprints.start <= tick)
  proved require every witness in witnesses {
    witness.drift is not some(drift) or drift.tick < tick
  }

  claim match result {
    some(agreed) => is_majority(witnesses, tick, agreed)
    none => every fingerprint: Fingerprint { not is_majority(witnesses, tick, fingerprint) }
  }

  players = witnesses.count(witness => witness.played(tick))
  for candidate in witnesses {
    vote = candidate.vote(tick) else continue
    if 2 * witnesses.count(witness => witness.vote(tick) == vote) > players { return vote }
  }

  none
}

fn has_disagreement(witnesses: [Witness], tick: Tick) -> Bool {
  require witnesses.all(witness => witness.fingerprints.start <= tick)

  witnesses.any(
    a => witnesses.any(b => a.vote(tick) is some(x) and b.vote(tick) is some(y) and x != y)
  )
}

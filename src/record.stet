// A model of what each request does to one player, written from PROTOCOL.md for proofs. None of
// this runs, and it calls none of the code that it checks.
import ./messages { Reason, Report }
import ./referee { Absence }
import ./returns { ReturnLimits, Ruling }
import ./tape
import ./turn { Buttons, Fingerprint, Tick }
import ./uptime { Uptime }

// All that the game has been told by one player, or about them.
pub spec data Record {
  inputs: List<Buttons?> = [],
  fingerprints: List<Fingerprint?> = [],
  turns_received: Int = 0,
  retired_for: Reason? = none,
  has_left: Bool = false,
  absences: List<Absence> = [],
  back_at: Uptime? = none,
  asked_at: Tick? = none,
}

// Nobody comes back once they've left. And a player's count of inputs never goes down, and rises
// when they come back, so they can tell from it whether news of a retirement is out of date.
pub spec fn Record.follows(self, before: Record) -> Bool {
  (not before.has_left or (@has_left and @retired_for is not none))
    and @inputs.size >= before.inputs.size
    and (before.retired_for is none
      or @retired_for is not none
      or @inputs.size > before.inputs.size)
}

// The reports that PROTOCOL.md says are ignored. This doesn't ask `Game.can_accept`, so that a slip
// there can't hide.
pub spec fn Record.ignores(self, report: Report, turns_published: Int) -> Bool {
  @retired_for is not none
    or report.inputs.first > @inputs.size
    or report.fingerprints.first > @fingerprints.size
    or report.turns_received > turns_published
    or report.fingerprints.end() > report.turns_received
    or report.inputs.end() > report.fingerprints.end() + 30
}

pub spec fn Record.after_report(self, report: Report, turns_published: Int) -> Record {
  if @ignores(report, turns_published) { return self }
  Record {
    ..self,
    inputs: tape.merged(@inputs, report.inputs),
    fingerprints: tape.merged(@fingerprints, report.fingerprints),
    turns_received: max(@turns_received, report.turns_received),
  }
}

// The first reason stands.
pub spec fn Record.after_retiring(self, reason: Reason) -> Record {
  Record { ..self, retired_for: @retired_for else reason, has_left: @has_left or reason is :left }
}

// PROTOCOL.md's rules for a rejoin, in their order. A retired player's inputs end at the tick of
// their retirement.
pub spec fn Record.ruling(
  self,
  turns_run: Int,
  turns_published: Int,
  limits: ReturnLimits,
) -> Ruling {
  if @retired_for is none { return :usual_reply }
  if @has_left or @absences.size >= limits.max_returns { return :refused(:no_return) }
  if turns_run <= @inputs.size or turns_run > turns_published or turns_published - turns_run > 30 {
    return :usual_reply
  }

  if limits.is_host_full { :refused(:host_full) } else { :welcome }
}

pub spec fn Record.after_rejoin(
  self,
  turns_run: Tick,
  turns_published: Tick,
  limits: ReturnLimits,
  now: Uptime,
) -> Record {
  if @ruling(turns_run, turns_published, limits) is not :welcome { return self }
  Record {
    inputs: tape.skipped(@inputs, turns_published),
    fingerprints: tape.skipped(@fingerprints, turns_published),
    turns_received: turns_run,
    retired_for: none,
    has_left: false,
    absences: @absences + [Absence { from: @inputs.size, until: turns_published }],
    back_at: now,
  }
}

pub spec fn Record.after_asking(self, turns_received: Tick, turns_published: Tick) -> Record {
  if @retired_for is not none or turns_received != turns_published { return self }
  Record { ..self, asked_at: turns_published }
}

// Whether the tick is between one of the player's retirements and their return, if any, from it.
pub spec fn Record.is_away_for(self, tick: Int) -> Bool {
  (@retired_for is not none and tick >= @inputs.size) or referee.was_away(@absences, tick)
}

// What the lounge's staff are told about a match, in the log.
import ./messages { Reason }
import ./referee { Drift }
import ./turn { Delay, Tick }

pub type Event =
  | seated(seat: Size)
  | delay_set(delay: Delay, tick: Tick)
  | retired(seat: Size, reason: Reason, tick: Tick)
  | came_back(seat: Size, tick: Tick)
  | drifted(seat: Size, drift: Drift)
  | split(tick: Tick)
  | ended(played: Tick, checked: Tick)

// The seat that the event is about, if any.
pub fn Event.seat(self) -> Size? {
  match self {
    :seated(seat) | :retired(seat, _, _) | :came_back(seat, _) | :drifted(seat, _) => seat
    :delay_set(_, _) | :split(_) | :ended(_, _) => none
  }
}

pub Event is Shown {
  fn text(self) -> LogLine {
    match self {
      :seated(seat) => "seat {seat} starts"
      :delay_set(delay, tick) => "delay is {delay} from tick {tick}"
      :retired(seat, reason, tick) => "seat {seat} retired at tick {tick}: {reason.name}"
      :came_back(seat, tick) => "seat {seat} came back at tick {tick}"
      :drifted(seat, Drift { tick, own, agreed }) =>
        "seat {seat} diverged at tick {tick}: it had {own.hex(16)}, the majority {agreed.hex(16)}"
      :split(tick) => "games diverged at tick {tick}, with no majority"
      :ended(played, checked) => "ended after {played} ticks, {checked} of them checked"
    }
  }
}

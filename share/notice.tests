// Short ways for tests to write a notice's parts.
import ./clock { at, march }

pub fn on(day: Int) -> Dates { Dates { first: march(day), last: march(day) } }

pub fn between(from: Str, until: Str) -> Hours { Hours { from: at(from), until: at(until) } }

pub fn closed(pier: PierId, hours: Hours? = none) -> Effect { :closure(Closure { pier, hours }) }

pub fn canceled(boat: BoatNumber) -> Effect { :cancellation(:numbered([boat])) }

pub fn delayed(boat: BoatNumber, minutes: DelayMinutes, from_pier: PierId? = none) -> Effect {
  delay_to(:numbered([boat]), minutes, from_pier)
}

pub fn delay_to(boats: Boats, minutes: DelayMinutes, from_pier: PierId? = none) -> Effect {
  :delay(Delay { boats, minutes, from_pier })
}

pub fn all_boats() -> Boats { :matching(BoatFilter {}) }

pub fn setting_out(from: Str, until: Str) -> Boats {
  :matching(BoatFilter { hours: between(from, until) })
}

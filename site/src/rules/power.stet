// What machines draw, and what the generator and its outlets can give.
import json { Json }

pub const max_watts = 5_000_000

pub type Watts = Int where 1 <= it <= max_watts

// A motor draws far more as it starts than it does once it's running.
pub type Stage = running | starting

// Either a machine's draw or a limit. `starting` is the whole surge, and not an extra on top.
pub data Power { running: Watts, starting: Watts } where running <= starting

pub fn Power.at(self, stage: Stage) -> Watts {
  match stage {
    :running => @running
    :starting => @starting
  }
}

pub fn Power.is_within(self, limit: Power) -> Bool {
  @running <= limit.running and @starting <= limit.starting
}

// The parts of the supply that several outlets share.
pub table Circuit | label: Str  | in_sentence: Str {
  generator       | "Generator" | "the generator"
  l1              | "Phase L1"  | "phase L1"
  l2              | "Phase L2"  | "phase L2"
  l3              | "Phase L3"  | "phase L3"
}

pub table Wiring | label: Str | phase: Circuit? {
  l1             | "L1"       | :l1
  l2             | "L2"       | :l2
  l3             | "L3"       | :l3
  three_phase    | "3-phase"  | none
}

// How much of what's drawn at an outlet falls on a circuit. A third is rounded up, to be safe.
pub table load_on(circuit: Circuit, wiring: Wiring, watts: Watts) -> Int {
  :generator | _            | _ => watts
  _          | :three_phase | _ => (watts + 2) / 3
  :l1        | :l1          | _ => watts
  :l2        | :l2          | _ => watts
  :l3        | :l3          | _ => watts
  _          | _            | _ => 0
}

pub proof fn no_watt_goes_uncounted(wiring: Wiring, watts: Watts) {
  claim load_on(:generator, wiring, watts) == watts
  claim load_on(:l1, wiring, watts) + load_on(:l2, wiring, watts) + load_on(:l3, wiring, watts)
    >= watts
}

pub data Machine { name: Text, draw: Power, is_three_phase: Bool = false }
Machine is Json

// An outlet is known by its label, which is what's painted beside it on the board.
pub data Outlet { key label: Text, wiring: Wiring, limit: Power, is_dead: Bool = false }

// Whether the machine's plug fits and its draw is allowed, even if the outlet is dead for now.
pub fn Outlet.suits(self, machine: Machine) -> Bool {
  machine.is_three_phase == (@wiring == :three_phase) and machine.draw.is_within(@limit)
}

// The form for the limits refuses two outlets with one label.
pub spec fn has_unique_labels(outlets: [Outlet]) -> Bool {
  every one in outlets {
    every other in outlets { one.label != other.label or one == other }
  }
}

pub data Supply { generator: Power, l1: Power, l2: Power, l3: Power, outlets: List<Outlet> }
Supply is Json

pub fn Supply.limit(self, circuit: Circuit) -> Power {
  match circuit {
    :generator => @generator
    :l1 => @l1
    :l2 => @l2
    :l3 => @l3
  }
}

pub fn Supply.outlet(self, label: Str) -> read Outlet? {
  @outlets.first_where(outlet => outlet.label == label)
}

// Watts as a number of kilowatts, with nothing rounded away.
pub fn in_kilowatts(watts: Int) -> Text {
  (whole, rest) = (watts / 1000, watts % 1000)
  if rest == 0 { return "{whole}" }
  if rest % 100 == 0 { return "{whole}.{rest / 100}" }
  if rest % 10 == 0 { return "{whole}.{(rest / 10).zero_pad(2)}" }
  "{whole}.{rest.zero_pad(3)}"
}

pub fn kw(watts: Int) -> Text { "{in_kilowatts(watts)} kW" }

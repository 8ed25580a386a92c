// What the dealer pays for wrecks, and charges for gear.
import json { Json }
import ./machines { Fitting, Kind }
import ./procession { Vehicle }

// Whether abandoning the job would lose this machine.
pub fn is_wreck(vehicle: Vehicle) -> Bool {
  claim result == (vehicle.state is :stuck(_) and vehicle.kind != :truck)

  vehicle.is_stuck() and vehicle.kind != :truck
}

// A wreck fetches its value, less a tenth of that for each 1 that it needs.
pub fn scrap(vehicle: Vehicle) -> Int {
  spec value = vehicle.kind.value
  claim 10 * result
    == if vehicle.state is :stuck(need) { max(0, 10 * value - need * value) } else { 0 }

  // It never pays to sink a machine, and the dealer never charges for taking one.
  claim if is_wreck(vehicle) { 0 <= result < value } else { result == 0 }

  if is_wreck(vehicle) { vehicle.kind.value / 10 * max(0, 10 - vehicle.depth()) } else { 0 }
}

pub type Purchase = replacement(Kind) | fitting(Kind, Fitting)
pub Purchase is Json

pub fn Purchase.price(self) -> Int {
  claim match self {
    :replacement(kind) => 2 * result == kind.value
    :fitting(kind, _) => 5 * result == 2 * kind.value
  }

  match self {
    :replacement(kind) => kind.value / 2
    :fitting(kind, _) => kind.value / 5 * 2
  }
}

// Only your own machines take a fitting, and none is offered one that would do nothing for it.
pub table fits(kind: Kind, fitting: Fitting) -> Bool {
  :quad  | :wide_tracks => false
  :winch | :cable_drum  => false
  :quad or :pickup or :winch or :tractor or :digger or :bulldozer | _ => true
  _      | _            => false
}

// What the dealer pays for wrecks, and charges for gear.
import json { Json }
import ./machines { Kind }
import ./procession { Vehicle }

// Whether abandoning the job would lose this machine.
pub fn is_wreck(vehicle: Vehicle) -> Bool {
  claim result == (vehicle.state is :stuck(_) and vehicle.kind != :truck)

  vehicle.is_stuck() and vehicle.kind != :truck
}

// A wreck fetches its value, less a tenth of that for each 1 that it needs.
pub fn scrap(vehicle: Vehicle) -> Int {
  spec value = vehicle.kind.value
  claim 10 * result
    == if vehicle.state is :stuck(need) { max(0, 10 * value - need * value) } else { 0 }

  // It never pays to sink a machine, and the dealer never charges for taking one.
  claim if is_wreck(vehicle) { 0 <= result < value } else { result == 0 }

  if is_wreck(vehicle) { vehicle.kind.value / 10 * max(0, 10 - vehicle.depth()) } else { 0 }
}

pub type Purchase = replacement(Kind)
pub Purchase is Json

pub fn Purchase.price(self) -> Int {
  claim match self {
    :replacement(kind) => 2 * result == kind.value
  }

  match self {
    :replacement(kind) => kind.value / 2
  }
}

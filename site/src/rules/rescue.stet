// One job in progress: where machines may park, and what they may hook to.
import json { Json }
import ./ground { Spot, Terrain }
import ./jobs { Job }
import ./machines { Kind }
import ./odds { Odds }
import ./procession { Procession, Vehicle }
import ./pull { Effort }

// A machine to send, where to park it, and the position of the vehicle to hook it to.
pub data Placement { kind: Kind, spot: Spot, towed: Size }
pub Placement is Json

pub type Rescue {
  pub readonly job: Job,
  pub readonly terrain: Terrain,
  pub readonly procession: Procession,
}

pub fn Rescue.new(job: Job) -> Rescue {
  Rescue { job, terrain: job.terrain, procession: Procession(job.truck, job.depth) }
}

// The vehicles that are still in the bog, whether stuck or parked.
pub fn Rescue.present(self) -> List<Vehicle> {
  @procession.vehicles.filter(vehicle => vehicle.state != :gone)
}

pub fn Rescue.is_truck_out(self) -> Bool { not @present().any(vehicle => vehicle.kind == :truck) }

// How many more lines can be hooked to a vehicle.
pub fn Rescue.spare_eyes(self, at: Size) -> Int {
  vehicle = @procession.vehicles[at]
  if not vehicle.is_stuck() { return 0 }
  eyes = if vehicle.kind == :truck { @job.eyes } else { vehicle.kind.eyes }
  eyes - @procession.rescuers(at).size
}

fn Rescue.is_vacant(self, spot: Spot) -> Bool {
  is_taken = @procession.vehicles.any(vehicle => vehicle.spot == spot and vehicle.state != :gone)
  @terrain.at(spot).takes_machines() and not is_taken
}

// Every way to park this kind of machine and hook it to something.
pub fn Rescue.placements(self, kind: Kind) -> List<Placement> {
  hookable = @procession.positions().filter(at => @spare_eyes(at) > 0)
  var found = List<Placement>()
  for spot in ground.spots.filter(spot => @is_vacant(spot)) {
    for towed in hookable {
      length = spot.distance(@procession.vehicles[towed].spot)
      if length <= kind.reach { found.push(Placement { kind, spot, towed }) }
    }
  }

  found
}

// The placement has to be one of `placements`.
pub fn Rescue.place(edit self, placement: Placement) {
  is_firm = @terrain.at(placement.spot) == :firm
  @procession.hook(placement.kind, placement.spot, is_firm, placement.towed)
}

// The pull that this placement's line would lose.
pub fn Rescue.slack(self, placement: Placement) -> u8 {
  placement.kind.slack(placement.spot.distance(@procession.vehicles[placement.towed].spot))
}

// What this placement would make the odds of getting its chain out.
pub fn Rescue.odds_with(self, placement: Placement) -> Odds {
  var trial = copy self
  trial.place(placement)
  odds.forecast(trial.procession)[@procession.lead_of(placement.towed)]
}

// Whether no throw of the dice could get anything out.
pub fn Rescue.is_hopeless(self) -> Bool {
  forecast = odds.forecast(@procession)
  @procession.leads().all(lead => forecast[lead].shortfall() > 0)
}

pub fn Rescue.recall(edit self, at: Size) { @procession.recall(at) }

pub fn Rescue.settle(edit self, efforts: [Effort]) {
  @procession.settle(efforts.map(effort => effort.is_free), @job.settling)
  for vehicle in @present() { @terrain.churn(vehicle.spot) }
}

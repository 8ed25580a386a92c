// One job in progress: where machines may park, and what they may hook to.
import json { Json }
import ./counts
import ./ground { Spot, Terrain }
import ./jobs { Job }
import ./machines { Fitting, Kind, Machine }
import ./odds { Odds }
import ./procession { Procession, Vehicle }
import ./pull { Effort }
import ./throws

// A machine to send, where to park it, and the position of the vehicle to hook it to.
pub data Placement { kind: Kind, spot: Spot, towed: Size }
pub Placement is Json

pub type Rescue {
  pub readonly job: Job,
  pub readonly terrain: Terrain,
  pub readonly procession: Procession,
}
  // The truck comes first, and is the only one. It never tows anything.
  claim @procession.vehicles.first() is some(truck) and truck.tows is none and not truck.is_parked()
  claim every at, vehicle in @procession.vehicles { (vehicle.kind == :truck) == (at == 0) }
  // A patch holds one vehicle.
  claim every later, one in @procession.vehicles {
    every earlier, other in @procession.vehicles {
      if earlier < later and one.state != :gone and other.state != :gone { one.spot != other.spot }
    }
  }
  // A vehicle takes no more lines than it has room for.
  claim every at, vehicle in @procession.vehicles {
    lines_on(@procession.vehicles, at) <= room_on(vehicle, @job)
  }
  // A machine is forgiven a failure exactly if the ground under it is still firm.
  claim every vehicle in @procession.vehicles {
    if vehicle.is_parked() {
      (vehicle.state == :on_firm) == (@terrain.at(vehicle.spot) == :firm)
    }
  }

spec fn lines_on(vehicles: [Vehicle], at: Int) -> Int {
  vehicles.count(vehicle => vehicle.tows == at)
}

spec fn room_on(vehicle: Vehicle, job: Job) -> Int {
  if vehicle.kind == :truck { job.eyes } else { vehicle.machine().eyes() }
}

// A machine parks on empty land, within its reach of a stuck vehicle that has room for its line.
pub spec fn Rescue.has_room_for(self, placement: Placement) -> Bool {
  vehicles = @procession.vehicles
  towed = vehicles.get(placement.towed) else return false
  ground.spots.has(placement.spot)
    and @terrain.at(placement.spot) is not (:water | :trees)
    and (every other in vehicles { other.state == :gone or other.spot != placement.spot })
    and placement.spot.distance(towed.spot) <= placement.kind.reach
    and towed.is_stuck()
    and lines_on(vehicles, placement.towed) < room_on(towed, @job)
}

// The vehicle that a placement adds to the procession, if its machine has this fitting.
pub spec fn Rescue.arrival(self, placement: Placement, fitting: Fitting?) -> Vehicle {
  require placement.towed < @procession.vehicles.size

  towed = @procession.vehicles[placement.towed]
  Vehicle {
    kind: placement.kind,
    spot: placement.spot,
    state: if @terrain.at(placement.spot) == :firm { :on_firm } else { :on_soft },
    tows: placement.towed,
    slack: Machine { kind: placement.kind, fitting }.slack(placement.spot.distance(towed.spot)),
    fitting,
  }
}

pub fn Rescue.new(job: Job) -> Rescue {
  claim identical(result.job, job) and identical(result.terrain, job.terrain)
  claim result.procession.vehicles
    == [Vehicle { kind: :truck, spot: job.truck, state: :stuck(job.depth) }]

  Rescue { job, terrain: job.terrain, procession: Procession(job.truck, job.depth) }
}

// The vehicles that are still in the bog, whether stuck or parked.
pub fn Rescue.present(self) -> List<Vehicle> {
  @procession.vehicles.filter(vehicle => vehicle.state != :gone)
}

pub fn Rescue.is_truck_out(self) -> Bool {
  claim result == (@procession.vehicles[0].state == :gone)

  not @present().any(vehicle => vehicle.kind == :truck)
}

// How many more lines can be hooked to a vehicle.
pub fn Rescue.spare_eyes(self, at: Size) -> Int {
  require at < @procession.vehicles.size
  claim result
    == if @procession.vehicles[at].is_stuck() {
      room_on(@procession.vehicles[at], @job) - lines_on(@procession.vehicles, at)
    } else {
      0
    }

  vehicle = @procession.vehicles[at]
  if not vehicle.is_stuck() { return 0 }
  eyes = if vehicle.kind == :truck { @job.eyes } else { vehicle.machine().eyes() }
  eyes - @procession.rescuers(at).size
}

fn Rescue.is_vacant(self, spot: Spot) -> Bool {
  is_taken = @procession.vehicles.any(vehicle => vehicle.spot == spot and vehicle.state != :gone)
  @terrain.at(spot).takes_machines() and not is_taken
}

// Whether `found` has a placement at this spot for each of these vehicles that's in reach of it.
spec fn Rescue.has_all(self, found: [Placement], kind: Kind, spot: Spot, hookable: [Size]) -> Bool {
  every towed in hookable {
    if @procession.vehicles.get(towed) is some(vehicle)
        and spot.distance(vehicle.spot) <= kind.reach {
      found.has(Placement { kind, spot, towed })
    }
  }
}

// Every way to park this kind of machine and hook it to something.
pub fn Rescue.placements(self, kind: Kind) -> List<Placement> {
  claim every placement in result { placement.kind == kind and @has_room_for(placement) }
  claim every placement: Placement {
    if placement.kind == kind and @has_room_for(placement) { result.has(placement) }
  }

  hookable = @procession.positions().filter(at => @spare_eyes(at) > 0)
  prove every at, vehicle in @procession.vehicles {
    @procession.positions()[at] == at
      and hookable.has(at)
        == (vehicle.is_stuck() and lines_on(@procession.vehicles, at) < room_on(vehicle, @job))
  }

  vacant = ground.spots.filter(spot => @is_vacant(spot))
  var found = List<Placement>()
  for spots_done, spot in vacant {
    invariant every earlier in vacant[..spots_done] { @has_all(found, kind, earlier, hookable) }

    for towed in hookable {
      invariant every placement in found { placement.kind == kind and @has_room_for(placement) }
      invariant every earlier in vacant[..spots_done] { @has_all(found, kind, earlier, hookable) }

      length = spot.distance(@procession.vehicles[towed].spot)
      if length <= kind.reach { found.push(Placement { kind, spot, towed }) }
    }
  }

  prove every placement: Placement {
    if @has_room_for(placement) { vacant.has(placement.spot) and hookable.has(placement.towed) }
  }

  found
}

fn Rescue.procession_with(self, placement: Placement, fitting: Fitting?) -> Procession {
  require placement.towed < @procession.vehicles.size
  claim result.vehicles == @procession.vehicles + [@arrival(placement, fitting)]

  var longer = @procession
  is_firm = @terrain.at(placement.spot) == :firm
  longer.hook(placement.kind, placement.spot, is_firm, placement.towed, fitting: fitting)
  longer
}

pub fn Rescue.place(edit self, placement: Placement, fitting: Fitting?) {
  proved require @has_room_for(placement)
  claim @procession.vehicles == old @procession.vehicles + [old @arrival(placement, fitting)]
  claim identical(@job, old @job) and identical(@terrain, old @terrain)

  @procession = @procession_with(placement, fitting)
}

// A sunk machine's line can go to another stuck vehicle that's within its reach and has room,
// unless that would close a loop.
pub spec fn Rescue.can_move_line(self, machine: Size, towed: Size) -> Bool {
  vehicles = @procession.vehicles
  rescuer = vehicles.get(machine) else return false
  target = vehicles.get(towed) else return false
  rescuer.is_stuck()
    and rescuer.kind != :truck
    and rescuer.tows != towed
    and target.is_stuck()
    and rescuer.spot.distance(target.spot) <= rescuer.kind.reach
    and lines_on(vehicles, towed) < room_on(target, @job)
    and not procession.is_on_line(vehicles, towed, machine)
}

// The vehicles that a machine's line could be moved to.
pub fn Rescue.other_hooks(self, machine: Size) -> List<Size> {
  claim every towed: Size { result.has(towed) == @can_move_line(machine, towed) }

  rescuer = @procession.vehicles.get(machine) else return []
  if not rescuer.is_stuck() or rescuer.kind == :truck { return [] }
  @procession.positions().filter(
    towed => rescuer.tows != towed
      and rescuer.spot.distance(@procession.vehicles[towed].spot) <= rescuer.kind.reach
      and @spare_eyes(towed) > 0
      and not @procession.leads_to(towed, machine)
  )
}

fn Rescue.procession_rehooked(self, machine: Size, towed: Size) -> Procession {
  require machine < @procession.vehicles.size and towed < @procession.vehicles.size
  claim result.vehicles == procession.rehooked(@procession.vehicles, machine, towed)

  var moved = @procession
  moved.move_line(machine, towed)
  moved
}

pub fn Rescue.move_line(edit self, machine: Size, towed: Size) {
  proved require @can_move_line(machine, towed)
  claim @procession.vehicles == procession.rehooked(old @procession.vehicles, machine, towed)
  claim identical(@job, old @job) and identical(@terrain, old @terrain)

  @procession = @procession_rehooked(machine, towed)
}

// What a placement would give, or a line that's moved while its machine stays where it is. The odds
// are those of the vehicle at `about`, which is the one where its line stalls, or its lead if it
// doesn't. `slack` is the pull that its line would lose.
pub data Outlook { placement: Placement, about: Size, odds: Odds, slack: u8 }

pub fn Outlook.stalls(self) -> Bool { @odds.shortfall() > 0 }

pub fn Rescue.outlook(self, placement: Placement, fitting: Fitting?) -> Outlook {
  claim result.placement == placement and result.slack == @arrival(placement, fitting).slack
  claim identical(
    result,
    outlook_in(@procession_with(placement, fitting), @procession.vehicles.size, placement.towed),
  )

  outlook_in(@procession_with(placement, fitting), @procession.vehicles.size, placement.towed)
}

pub fn Rescue.outlook_of_move(self, machine: Size, towed: Size) -> Outlook {
  claim identical(result, outlook_in(@procession_rehooked(machine, towed), machine, towed))

  outlook_in(@procession_rehooked(machine, towed), machine, towed)
}

// The outlook of the line from `machine` to `towed`, in a procession that has it.
fn outlook_in(chains: Procession, machine: Size, towed: Size) -> Outlook {
  require machine < chains.vehicles.size and chains.vehicles[machine].tows == towed

  spec vehicles = chains.vehicles
  spec is_exact = counts.floats_are_exact() and throws.all_throws(vehicles, 0) <= counts.most_exact
  claim result.placement
    == Placement { kind: vehicles[machine].kind, spot: vehicles[machine].spot, towed }
  claim result.slack == vehicles[machine].slack
  claim identical(result.odds, odds.forecast(chains)[result.about])
  claim procession.is_on_line(vehicles, towed, result.about)
  claim result.stalls() or result.about == chains.lead_of(towed)

  // It's short exactly when perfect rolls would leave a vehicle stuck on the way in from its hook.
  claim if is_exact {
    result.stalls() == any at, vehicle in vehicles {
      procession.is_on_line(vehicles, towed, at)
        and throws.best_pull(vehicles, at, 0) < vehicle.depth()
    }
  }

  // It's about the first such vehicle, and is short by what that one would lack.
  claim if is_exact {
    every at, vehicle in vehicles {
      if procession.is_on_line(vehicles, towed, at)
          and procession.is_on_line(vehicles, at, result.about) {
        max(0, vehicle.depth() - throws.best_pull(vehicles, at, 0))
          == if at == result.about { result.odds.shortfall() } else { 0 }
      }
    }
  }

  Vehicle { kind, spot, slack, .. } = chains.vehicles[machine]
  forecast = odds.forecast(chains)
  about = stall_or_lead(chains, forecast, towed)
  Outlook { placement: Placement { kind, spot, towed }, about, odds: forecast[about], slack }
}

// "Short" never turns you away from a hook that could work, and a percent is never offered for one
// that can't. This is about the real pull, with any rolls that the dice can show.
pub proof fn short_means_no_throw_works(
  chains: Procession,
  machine: Size,
  towed: Size,
  rolls: [u8],
  efforts: [Effort],
) {
  spec vehicles = chains.vehicles

  require counts.floats_are_exact(), throws.all_throws(vehicles, 0) <= counts.most_exact
  require vehicles.get(machine)?.tows == towed, pull.is_resolved(vehicles, rolls, efforts)
  require every at, roll in rolls { roll <= max(1, vehicles[at].machine().sides()) }

  spec works = procession.is_line_free(vehicles, towed, efforts.map(it => it.is_free))
  spec is_perfect = every at, roll in rolls { roll == max(1, vehicles[at].machine().sides()) }
  claim if outlook_in(chains, machine, towed) returns offered {
    if offered.stalls() { not works } else { works or not is_perfect }
  }

  prove every at, effort in efforts {
    effort.received <= throws.best_pull(vehicles, at, 0)
      and (not is_perfect or effort.received == throws.best_pull(vehicles, at, 0))
  } by {
    throws.pull_on_is_what_resolve_gives(chains, rolls, efforts, at)
    throws.nothing_beats_the_best(vehicles, rolls.map(roll => Int(roll)), at, 0)
  }

  prove every at, vehicle in vehicles {
    if procession.is_on_line(vehicles, towed, at) { vehicle.is_stuck() }
  } by {
    procession.line_is_stuck(chains, towed, at)
  }
}

// Follows a line inward, to the first vehicle that no throw would free, or else to its end.
fn stall_or_lead(chains: Procession, forecast: [Odds], from: Size) -> Size {
  require from < chains.vehicles.size and forecast.size == chains.vehicles.size
  decreases procession.rank(chains.vehicles, from)
  claim result < chains.vehicles.size and procession.is_on_line(chains.vehicles, from, result)
  claim forecast[result].shortfall() > 0 or result == chains.lead_of(from)
  claim every at, its_odds in forecast {
    if procession.is_on_line(chains.vehicles, from, at) and at != result {
      if procession.is_on_line(chains.vehicles, at, result) {
        its_odds.shortfall() == 0
      } else {
        forecast[result].shortfall() > 0
      }
    }
  }

  if forecast[from].shortfall() > 0 { return from }
  stall_or_lead(chains, forecast, chains.vehicles[from].tows else return from)
}

// Of the hooks in reach of a patch, this is the one that it shows. One that stalls has no chance,
// and one that doesn't lacks nothing.
pub fn best_of(hooks: [Outlook]) -> Outlook? {
  hooks.max_by(hook => (hook.odds.chance(), -hook.odds.shortfall(), -Int(hook.slack)))
}

// Whether no throw of the dice could get anything out.
pub fn Rescue.is_hopeless(self) -> Bool {
  spec vehicles = @procession.vehicles
  claim if counts.floats_are_exact() and throws.all_throws(vehicles, 0) <= counts.most_exact {
    result == every at, vehicle in vehicles {
      if vehicle.is_lead() { throws.best_pull(vehicles, at, 0) < vehicle.depth() }
    }
  }

  forecast = odds.forecast(@procession)
  @procession.leads().all(lead => forecast[lead].shortfall() > 0)
}

pub fn Rescue.recall(edit self, at: Size) {
  require at < @procession.vehicles.size
  spec was = old @procession.vehicles
  claim @procession.vehicles
    == was.with_item_at(at, Vehicle { ..was[at], state: :gone, tows: none })
  claim identical(@job, old @job) and identical(@terrain, old @terrain)

  @procession.recall(at)
}

// Firm ground is churned under each vehicle that didn't get out, and no other ground changes.
pub spec fn is_churned(before: Terrain, after: Terrain, vehicles: [Vehicle]) -> Bool {
  every spot: Spot {
    has_failure = any vehicle in vehicles { vehicle.spot == spot and vehicle.state != :gone }
    after.at(spot)
      == if before.at(spot) == :firm and has_failure { :churned } else { before.at(spot) }
  }
}

pub fn Rescue.settle(edit self, efforts: [Effort]) {
  claim identical(@job, old @job)
  claim procession.is_settled(
    old @procession.vehicles,
    @procession.vehicles,
    efforts.map(effort => effort.is_free),
    @job.settling,
  )
  claim is_churned(old @terrain, @terrain, @procession.vehicles)

  @procession.settle(efforts.map(effort => effort.is_free), @job.settling)
  for vehicle in @procession.vehicles {
    if vehicle.state != :gone { @terrain.churn(vehicle.spot) }
  }
}

// The vehicles at a job, and the tow lines between them.
import ./ground { Spot }
import ./machines { Fitting, Kind, Machine }

part proofs/procession, specs/settling

// How much pull it takes to free a stuck vehicle.
pub type Depth = Int where it >= 1

pub type State = on_firm | on_soft | stuck(Depth) | gone

pub data Vehicle {
  kind: Kind,
  spot: Spot,
  state: State,
  tows: Size? = none,  // The position in the procession of the vehicle that it's hooked to.
  slack: u8 = 0,
  fitting: Fitting? = none,
}

pub fn Vehicle.machine(self) -> Machine {
  claim result.kind == @kind and result.fitting == @fitting

  Machine { kind: @kind, fitting: @fitting }
}

pub fn Vehicle.is_stuck(self) -> Bool {
  claim result == (@state != :on_firm and @state != :on_soft and @state != :gone)

  @state is :stuck(_)
}

pub fn Vehicle.is_parked(self) -> Bool {
  claim result == (not @is_stuck() and @state != :gone)

  @state is :on_firm | :on_soft
}

// A lead is a stuck vehicle at the inner end of a chain. At first, that's only the truck.
pub fn Vehicle.is_lead(self) -> Bool {
  claim result == (self is Vehicle { state: :stuck(_), tows: none, .. })

  @is_stuck() and @tows is none
}

pub fn Vehicle.depth(self) -> Int {
  claim if @is_stuck() { result >= 1 and @state == :stuck(result) } else { result == 0 }

  if @state is :stuck(depth) { depth } else { 0 }
}

// Vehicles are listed as they arrived. One that leaves is marked as gone, so positions never
// change.
pub type Procession { pub readonly vehicles: List<Vehicle> }
  // Every line leads nearer to the inner end of its chain, which is why there can't be a loop.
  claim every at, vehicle in @vehicles {
    if vehicle.tows is some(towed) {
      towed < @vehicles.size and rank(@vehicles, towed) < rank(@vehicles, at)
    }
  }
  // A line always runs from a machine that's still here to a vehicle that's still stuck.
  claim every vehicle in @vehicles {
    if vehicle.tows is some(towed) { vehicle.state != :gone and @vehicles[towed].is_stuck() }
  }
  // Whatever has a line has a die to roll.
  claim every vehicle in @vehicles { vehicle.tows is none or vehicle.machine().sides() >= 1 }

// How many lines you can follow inward from a vehicle, if you stop after `most`.
spec fn lines_followed(vehicles: [Vehicle], from: Int, most: Int) -> Int {
  decreases most
  claim 0 <= result <= max(0, most)

  if most <= 0 { return 0 }
  towed = vehicles.get(from)?.tows else return 0
  1 + lines_followed(vehicles, towed, most - 1)
}

// How many lines there are between a vehicle and its lead. Vehicles in a loop would all tie.
pub spec fn rank(vehicles: [Vehicle], at: Int) -> Int {
  opaque

  claim 0 <= result <= vehicles.size

  lines_followed(vehicles, at, vehicles.size)
}

pub fn Procession.new(truck_spot: Spot, depth: Depth) -> Procession {
  claim result.vehicles == [Vehicle { kind: :truck, spot: truck_spot, state: :stuck(depth) }]

  Procession { vehicles: [Vehicle { kind: :truck, spot: truck_spot, state: :stuck(depth) }] }
}

// Parks a new arrival, and hooks it to a stuck vehicle.
pub fn Procession.hook(
  edit self,
  kind: Kind,
  spot: Spot,
  is_firm: Bool,
  towed: Size,
  fitting: Fitting? = none,
) {
  require kind != :truck and towed < @vehicles.size and @vehicles[towed].is_stuck()
  claim @vehicles
    == old @vehicles + [
      Vehicle {
        kind,
        spot,
        state: if is_firm { :on_firm } else { :on_soft },
        tows: towed,
        slack: Machine { kind, fitting }.slack(spot.distance((old @vehicles)[towed].spot)),
        fitting,
      },
    ]

  slack = Machine { kind, fitting }.slack(spot.distance(@vehicles[towed].spot))
  state: State = if is_firm { :on_firm } else { :on_soft }
  @vehicles.push(Vehicle { kind, spot, state, tows: towed, slack, fitting })
  spec was = old @vehicles
  proof ranks_fall(@vehicles, at => if at == was.size { was.size + 1 } else { rank(was, at) })
}

// Unhooks a machine that hasn't sunk, and drives it away.
pub fn Procession.recall(edit self, at: Size) {
  require at < @vehicles.size and @vehicles[at].is_parked()
  claim @vehicles
    == (old @vehicles).with_item_at(at, Vehicle { ..(old @vehicles)[at], state: :gone, tows: none })

  @vehicles[at] = Vehicle { ..@vehicles[at], state: :gone, tows: none }
  proof ranks_fall(@vehicles, other => rank(old @vehicles, other))
}

// Whether `inner` is the vehicle at `from`, or one that you reach by following its line inward.
pub spec fn is_on_line(vehicles: [Vehicle], from: Int, inner: Int) -> Bool {
  decreases rank(vehicles, from)
  claim if result {
    from == inner or rank(vehicles, inner) < rank(vehicles, from)
  }

  from == inner
    or (vehicles.get(from)?.tows is some(towed)
      and rank(vehicles, towed) < rank(vehicles, from)
      and is_on_line(vehicles, towed, inner))
}

pub fn Procession.leads_to(self, from: Size, inner: Size) -> Bool {
  require from < @vehicles.size
  decreases rank(@vehicles, from)
  claim result == is_on_line(@vehicles, from, inner)

  from == inner or (@vehicles[from].tows is some(towed) and @leads_to(towed, inner))
}

// The vehicles once `machine` has a line to `towed`, with nothing else changed.
pub spec fn rehooked(vehicles: [Vehicle], machine: Size, towed: Size) -> [Vehicle] {
  require machine < vehicles.size and towed < vehicles.size

  vehicle = vehicles[machine]
  slack = vehicle.machine().slack(vehicle.spot.distance(vehicles[towed].spot))
  vehicles.with_item_at(machine, Vehicle { ..vehicle, tows: towed, slack })
}

// Hooks a sunk machine to a stuck vehicle, which mustn't be one whose line leads back to it.
pub fn Procession.move_line(edit self, machine: Size, towed: Size) {
  require machine < @vehicles.size
    and @vehicles[machine].is_stuck()
    and @vehicles[machine].kind != :truck
  require towed < @vehicles.size and @vehicles[towed].is_stuck() and not @leads_to(towed, machine)
  claim @vehicles == rehooked(old @vehicles, machine, towed)

  vehicle = @vehicles[machine]
  slack = vehicle.machine().slack(vehicle.spot.distance(@vehicles[towed].spot))
  @vehicles[machine] = Vehicle { ..vehicle, tows: towed, slack }

  // The machine, and all that's hooked behind it, now stand above every other vehicle.
  spec was = old @vehicles
  proof ranks_fall(
    @vehicles,
    other => rank(was, other) + if is_on_line(was, other, machine) { was.size + 1 } else { 0 },
  )
}

// Everything inward of a stuck vehicle is stuck too.
pub proof fn line_is_stuck(procession: Procession, from: Int, inner: Int) {
  require 0 <= from < procession.vehicles.size, procession.vehicles[from].is_stuck()
  decreases rank(procession.vehicles, from)
  claim if is_on_line(procession.vehicles, from, inner) {
    0 <= inner < procession.vehicles.size and procession.vehicles[inner].is_stuck()
  }

  if procession.vehicles[from].tows is some(towed) { line_is_stuck(procession, towed, inner) }
}

// Whether a vehicle has come free, and so has each one between it and the inner end of its line.
pub spec fn is_line_free(vehicles: [Vehicle], at: Int, freed: [Bool]) -> Bool {
  every inner, is_free in freed {
    if is_on_line(vehicles, at, inner) { is_free }
  }
}

// Whether a vehicle gets out of the bog, given which ones a pull has freed. It's still chained up,
// so everything between it and its lead has to be free too.
pub fn Procession.gets_out(self, at: Size, freed: [Bool]) -> Bool {
  require at < @vehicles.size and freed.size == @vehicles.size
  decreases rank(@vehicles, at)
  claim result == is_line_free(@vehicles, at, freed)

  freed[at] and (if @vehicles[at].tows is some(towed) { @gets_out(towed, freed) } else { true })
}

// What a pull that didn't get it out does to a vehicle.
fn Vehicle.after_failure(self, was_freed: Bool, settling: Depth) -> State {
  match @state {
    :on_firm => :on_soft
    :stuck(depth) if not was_freed => :stuck(depth + settling)
    :on_soft | :stuck(_) => :stuck(@machine().weight())
    :gone => :gone
  }
}

fn Procession.vehicle_after(self, at: Size, freed: [Bool], settling: Depth) -> Vehicle {
  vehicle = @vehicles[at]
  if @gets_out(at, freed) { return Vehicle { ..vehicle, state: :gone, tows: none } }
  is_left_behind = vehicle.tows is some(towed) and @gets_out(towed, freed)
  Vehicle {
    ..vehicle,
    state: vehicle.after_failure(freed[at], settling),
    tows: if is_left_behind { none } else { vehicle.tows },
  }
}

// Ends a pull. Those that got out drive off, the other rescuers churn their ground or sink, and
// whatever didn't budge goes `settling` deeper.
pub fn Procession.settle(edit self, freed: [Bool], settling: Depth) {
  require freed.size == @vehicles.size
  claim is_settled(old @vehicles, @vehicles, freed, settling)

  @vehicles = List.filled_by(@vehicles.size, at => @vehicle_after(at, freed, settling))
  proof ranks_fall(@vehicles, at => rank(old @vehicles, at))
}

pub fn Procession.positions(self) -> List<Size> {
  claim result.size == @vehicles.size and every at, position in result { position == at }

  List.filled_by(@vehicles.size, at => at)
}

pub fn Procession.leads(self) -> List<Size> {
  claim every at: Size {
    result.has(at) == (at < @vehicles.size and @vehicles[at].is_lead())
  }

  @positions().filter(at => @vehicles[at].is_lead())
}

pub fn Procession.has_several_chains(self) -> Bool { @leads().size > 1 }

// The machines that are hooked straight to this vehicle.
pub fn Procession.rescuers(self, of: Size) -> List<Size> {
  claim every at: Size {
    result.has(at) == (at < @vehicles.size and @vehicles[at].tows == of)
  }

  claim result.size == @vehicles.count(vehicle => vehicle.tows == of)

  @positions().filter(at => @vehicles[at].tows == of)
}

// The lead at the inner end of this vehicle's chain.
pub fn Procession.lead_of(self, at: Size) -> Size {
  require at < @vehicles.size
  decreases rank(@vehicles, at)
  claim result < @vehicles.size
    and @vehicles[result].tows is none
    and is_on_line(@vehicles, at, result)

  if @vehicles[at].tows is some(towed) { @lead_of(towed) } else { at }
}

// How many lines there are between a vehicle and its lead.
pub fn Procession.lines_to_lead(self, at: Size) -> Size {
  decreases rank(@vehicles, at)

  if @vehicles[at].tows is some(towed) { @lines_to_lead(towed) + 1 } else { 0 }
}

// The vehicles that are still here, in the order in which a pull is worked out and shown.
pub fn Procession.outermost_first(self) -> List<Size> {
  claim is_permutation(result, @positions().filter(at => @vehicles[at].state != :gone))
  claim every at: Size {
    result.has(at) == (at < @vehicles.size and @vehicles[at].state != :gone)
  }

  claim every turn, at in result { not result[..turn].has(at) }
  claim every turn, at in result {
    every other_turn, other in result {
      if @vehicles[at].tows == other { turn < other_turn }
    }
  }

  present = @positions().filter(at => @vehicles[at].state != :gone)
  present.sorted_by(at => -@lines_to_lead(at))
}

// Where you end up after following this many lines, or none if the chain ends first.
spec fn follow(procession: Procession, from: Int, lines: Int) -> Int? {
  if lines <= 0 { return from }
  vehicle = try procession.vehicles.get(from)
  follow(procession, try vehicle.tows, lines - 1)
}

// However many lines you follow, you never come back to where you started.
pub proof fn lines_never_loop(procession: Procession, from: Int, lines: Int) {
  require lines >= 1
  claim follow(procession, from, lines) != from
  claim if follow(procession, from, lines) is some(end) {
    rank(procession.vehicles, end) < rank(procession.vehicles, from)
  }

  if lines > 1 and procession.vehicles.get(from)?.tows is some(towed) {
    lines_never_loop(procession, towed, lines - 1)
  }
}

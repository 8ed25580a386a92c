// The vehicles in the bog, and their tow lines.
import ../art/sprites { Sprite }
import ../parking
import ../playback
import ../rules/ground { Spot }
import ../rules/machines { Kind }
import ../rules/procession { Procession, Vehicle }
import ../rules/rescue { Outlook, Placement }
import ./layout
import ./rigging { Rope }

pub view Convoy(procession: Procession) {
  live vehicles = procession.vehicles
  live back_to_front = procession.positions().sorted_by(at => @vehicles[at].spot.row)
  live ropes = rigging.rig(procession)

  <clipPath id="above-mud"><rect x="-90" y="-120" width="180" height="123"/></clipPath>
  for at in @back_to_front {
    <Figure
      vehicle={@vehicles[at]}
      faces_left={faces_left(procession, @vehicles[at])}
      is_freed={is_freed(at)}
    />
  }
  for at, rope in @ropes key at {
    towed = @vehicles[at].tows else continue
    <Line
      rope={rope}
      machine={@vehicles[at]}
      paint={color(@vehicles[at].kind, @vehicles[..at])}
      to={@vehicles[towed].spot}
      is_taut={is_freed(at)}
      is_faint={is_moving(at)}
    />
  }

  // These come last, so that no line crosses over another's end.
  for at, rope in @ropes key at {
    if is_moving(at) { continue }
    <Ends rope={rope} machine={@vehicles[at]} paint={color(@vehicles[at].kind, @vehicles[..at])}/>
  }
}

// Whether the pull that's being shown has reached this vehicle, and it's free.
fn is_freed(at: Size) -> Bool { playback.revealed(at)?.is_free else false }

// Whether this vehicle's line is being shown on another hook.
fn is_moving(at: Size) -> Bool { parking.is_line_picked(at) and parking.previewed is not none }

// The machine that's about to be sent or the line that's about to be moved, as it would be.
pub view Preview(procession: Procession) {
  (arrival, offer) = (arriving(), parking.previewed)

  if arrival is none and offer is none { return }

  <g class="preview">
    if arrival is some(vehicle) {
      <Figure vehicle={vehicle} faces_left={offer is not none and faces_left(procession, vehicle)}/>
    }
    if offer is some(offered) { <OfferedLine procession={procession} offer={offered}/> }
  </g>
}

// A machine that's being sent is drawn once it has ground, even if it has no hook yet.
fn arriving() -> Vehicle? {
  offered = parking.previewed?.placement
  (kind, spot) = match parking.step {
    :ground(picked) => (picked, try offered?.spot)
    :hook(picked, patch) => (picked, patch)
    :idle | :hook_for_line(_) => return none
  }

  Vehicle { kind, spot, state: :on_soft, tows: offered?.towed }
}

view OfferedLine(procession: Procession, offer: Outlook) {
  Placement { kind, spot, towed } = offer.placement

  // A machine that's being sent comes after all the others.
  at = if parking.step is :hook_for_line(moved) { moved } else { procession.vehicles.size }
  machine = Vehicle { kind, spot, state: :on_soft, slack: offer.slack }
  paint = color(kind, procession.vehicles[..at])
  to = procession.vehicles[towed].spot
  others = rigging.rig(procession).filter((its, _) => its != at)
  rope = rigging.next_rope(others.values(), spot, to)

  <Line rope={rope} machine={machine} paint={paint} to={to}/>
  <Ends rope={rope} machine={machine} paint={paint}/>
}

// A machine faces away from what it tows, and anything else faces the middle of the bog.
fn faces_left(procession: Procession, vehicle: Vehicle) -> Bool {
  towed = vehicle.tows else return layout.center(vehicle.spot).x > layout.width / 2
  vehicle.spot.half_columns() < procession.vehicles[towed].spot.half_columns()
}

// How far a vehicle is drawn below the surface. Its roof shows however deep it is.
fn sinkage(vehicle: Vehicle) -> Int {
  if not vehicle.is_stuck() { return 0 }
  if vehicle.kind == :truck {
    min(6 + vehicle.depth(), 40)
  } else {
    min(11 + 2 * vehicle.depth(), 34)
  }
}

view Figure(vehicle: Vehicle, faces_left: Bool, is_freed: Bool = false) {
  live center = layout.center(vehicle.spot)
  live size = if vehicle.kind == :truck { 1.0 } else { 0.86 }

  <g
    class="figure"
    class.sunk={vehicle.is_stuck() and not is_freed}
    class.revving={is_freed or (playback.is_pulling and vehicle.is_parked())}
    class.gone={vehicle.state == :gone}
    data-kind={vehicle.kind.name}
    transform="translate({@center.x} {@center.y + 12}) scale({if faces_left { -@size } else { @size }} {@size})"
  >
    <ellipse class="pit" rx="54" ry="17"/>
    <g class="driving" clip-path="url(#above-mud)">
      <g class="body" style.translate="0 {sinkage(vehicle)}px"><Sprite kind={vehicle.kind}/></g>
    </g>
    for n in 0..3 { <circle class="clod" cx="-34" cy="-4" r={4 + n}/> }
    <g class="mire">
      <path d="M-52 3q6-9 15-4q9-7 19-1q10-6 20 0q9-7 18-1q9-5 16 1q10-5 16 5q-52 20-104 0z"/>
      <circle class="bubble" cx="-30" cy="5" r="5"/>
      <circle class="bubble late" cx="34" cy="4" r="4"/>
    </g>
  </g>
}

// A line has its machine's paint. Hired machines are all alike, so theirs take turns at three
// colors.
fn color(kind: Kind, earlier: [Vehicle]) -> Literal {
  if not kind.is_hired() { return "var(--paint)" }
  match earlier.count(other => other.kind.is_hired()) % 3 {
    0 => "var(--paint)"
    1 => "#ffffff"
    else => "#d4f542"
  }
}

view Line(
  rope: Rope,
  machine: Vehicle,
  paint: Literal,
  to: Spot,
  is_taut: Bool = false,
  is_faint: Bool = false,
) {
  Rope { start, bend, end } = rope
  curve = "M{start.x} {start.y}Q{bend.x} {bend.y} {end.x} {end.y}"

  <g
    class="line {machine.kind.name}"
    class.slack={machine.slack > 0}
    class.taut={is_taut}
    class.faint={is_faint}
    style.color={paint}
    data-ends="{machine.spot.label()} {to.label()}"
  >
    <path class="edge" d={curve}/>
    <path class="strands" d={curve}/>
  </g>
}

// There's a ring on the vehicle that's towed, and an arrow on the machine, which points the way
// that it pulls.
view Ends(rope: Rope, machine: Vehicle, paint: Literal) {
  <g class="ends {machine.kind.name}" style.color={paint} data-from={machine.spot.label()}>
    <g transform="translate({rope.end.x} {rope.end.y})">
      <g class="ring"><circle r="9"/><circle class="hole" r="2"/></g>
    </g>
    <g transform="translate({rope.start.x} {rope.start.y}) rotate({rope.pull_angle().to_fixed(0)})">
      <path class="arrow" d="M18 0L-12-11L-7 0L-12 11z"/>
    </g>
  </g>
}

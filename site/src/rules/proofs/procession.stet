// Why a procession keeps its claim that no lines form a loop. After each change, it's enough to
// give the vehicles any heights at which every line runs downhill.
part of procession

spec fn runs_downhill(vehicles: [Vehicle], height: fn(Int) -> Int) -> Bool {
  every at, vehicle in vehicles {
    if vehicle.tows is some(towed) { towed < vehicles.size and height(towed) < height(at) }
  }
}

spec fn count_below(size: Int, height: fn(Int) -> Int, level: Int) -> Int {
  decreases size
  claim 0 <= result <= max(0, size)

  if size <= 0 { return 0 }
  count_below(size - 1, height, level) + Int(height(size - 1) < level)
}

proof fn fewer_are_below(size: Int, height: fn(Int) -> Int, at: Int, level: Int) {
  require height(at) < level
  decreases size
  claim count_below(size, height, height(at)) + Int(0 <= at < size)
    <= count_below(size, height, level)

  if size > 0 { fewer_are_below(size - 1, height, at, level) }
}

// Each line that you follow takes you to another of the vehicles below where you began.
proof fn chain_is_short(vehicles: [Vehicle], height: fn(Int) -> Int, from: Int, most: Int) {
  require runs_downhill(vehicles, height)
  decreases most
  claim lines_followed(vehicles, from, most) <= count_below(vehicles.size, height, height(from))

  if most > 0 and vehicles.get(from)?.tows is some(towed) {
    chain_is_short(vehicles, height, towed, most - 1)

    // The towed vehicle is below this one, and not below itself, which pays for this line.
    fewer_are_below(vehicles.size, height, towed, height(from))
  }
}

proof fn chain_has_ended(vehicles: [Vehicle], from: Int, most: Int) {
  require lines_followed(vehicles, from, most) < most
  decreases most
  claim lines_followed(vehicles, from, most + 1) == lines_followed(vehicles, from, most)

  if vehicles.get(from)?.tows is some(towed) { chain_has_ended(vehicles, towed, most - 1) }
}

proof fn rank_falls(vehicles: [Vehicle], height: fn(Int) -> Int, at: Int, towed: Int) {
  require runs_downhill(vehicles, height), 0 <= at < vehicles.size, vehicles[at].tows == towed
  claim rank(vehicles, towed) < rank(vehicles, at)

  chain_is_short(vehicles, height, at, vehicles.size)
  fewer_are_below(vehicles.size, height, at, height(at) + 1)
  chain_has_ended(vehicles, towed, vehicles.size - 1)
}

proof fn ranks_fall(vehicles: [Vehicle], height: fn(Int) -> Int) {
  require runs_downhill(vehicles, height)
  claim every at, vehicle in vehicles {
    if vehicle.tows is some(towed) {
      towed < vehicles.size and rank(vehicles, towed) < rank(vehicles, at)
    }
  }

  prove every at, vehicle in vehicles {
    if vehicle.tows is some(towed) { rank(vehicles, towed) < rank(vehicles, at) }
  } by {
    if vehicle.tows is some(towed) { rank_falls(vehicles, height, at, towed) }
  }
}

const firm_spot = Spot { column: 2, row: 3 }
const soft_spot = Spot { column: 2, row: 2 }

fn causeway() -> Rescue { Rescue(jobs.all[1]) }

fn offered(rescue: Rescue, kind: Kind) -> List<Text> {
  rescue.placements(kind).map(placement => placement.spot.label())
}

fn Rescue.roll(edit self, rolls: [u8]) { @settle(pull.resolve(@procession, rolls)) }

test "each job's truck is in soft ground, with firm ground and room for every line in reach" {
  expect jobs.all.size == 5
  job = jobs.all[each(0..5)]
  grounds = Rescue(job).placements(:quad).map(placement => job.terrain.at(placement.spot))
  expect job.terrain.at(job.truck) == :soft
  expect grounds.has(:firm) and grounds.count(it => it == :soft) >= job.eyes
}

test "a machine parks on land within its reach, and a winch reaches further" {
  expect offered(causeway(), :tractor) == ["C3", "D3", "C4"]
  expect offered(causeway(), :winch) == ["D2", "C3", "D3", "C4"]
}

test "nothing can be hooked to a full truck or to a machine that isn't stuck" {
  var rescue = causeway()
  rescue.place(Placement { kind: :tractor, spot: soft_spot, towed: 0 }, none)
  expect offered(rescue, :quad).is_empty()
  rescue.roll([0, 8])
  expect offered(rescue, :quad) == ["D2", "D3", "C4"]
  expect rescue.placements(:quad).all(placement => placement.towed == 1)
}

test "ground stays churned after the machine that failed on it has left" {
  var rescue = causeway()
  rescue.place(Placement { kind: :tractor, spot: firm_spot, towed: 0 }, none)
  rescue.roll([0, 8])
  rescue.recall(1)
  expect rescue.terrain.at(firm_spot) == :churned
  rescue.place(Placement { kind: :digger, spot: firm_spot, towed: 0 }, none)
  expect rescue.procession.vehicles[2].state == :on_soft
}

test "a good pull clears the bog" {
  var rescue = causeway()
  rescue.place(Placement { kind: :digger, spot: soft_spot, towed: 0 }, none)
  expect not rescue.is_truck_out()
  rescue.roll([0, 9])
  expect rescue.is_truck_out() and rescue.present().is_empty()
}

test "things settle twice as fast in the rain, and only then" {
  job = jobs.all[each(0..5)]
  var rescue = Rescue(job)
  rescue.roll([0])
  expect rescue.procession.vehicles[0].depth() - job.depth
    == if job.weather == :rain { 2 } else { 1 }
}

test "a towing eye makes room for one more line, once its machine is stuck" {
  var rescue = causeway()
  rescue.place(Placement { kind: :quad, spot: soft_spot, towed: 0 }, :towing_eye)
  expect rescue.spare_eyes(1) == 0
  rescue.roll([0, 4])
  for spare in [2, 1] {
    expect rescue.spare_eyes(1) == spare
    rescue.place(rescue.placements(:hired_tank)[0], none)
  }

  expect offered(rescue, :digger).is_empty()
}

test "an offer counts a big engine's extra sides, and a cable drum's tight line" {
  far = Placement { kind: :digger, spot: Spot { column: 3, row: 2 }, towed: 0 }
  expect causeway().outlook(far, none).odds.shortfall() == 1
  expect causeway().outlook(far, :cable_drum).odds.percent() == "20%"
  expect causeway().outlook(far, :big_engine).odds.percent() == "17%"
}

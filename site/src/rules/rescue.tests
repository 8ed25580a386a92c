const firm_spot = Spot { column: 2, row: 3 }
const soft_spot = Spot { column: 2, row: 2 }

fn causeway() -> Rescue { Rescue(jobs.all[1]) }

fn offered(rescue: Rescue, kind: Kind) -> List<Text> {
  rescue.placements(kind).map(placement => placement.spot.label())
}

fn Rescue.roll(edit self, rolls: [u8]) { @settle(pull.resolve(@procession, rolls)) }

test "each job's truck is in soft ground, with firm ground and room for every line in reach" {
  expect jobs.all.size == 5
  job = jobs.all[each(0..5)]
  grounds = Rescue(job).placements(:quad).map(placement => job.terrain.at(placement.spot))
  expect job.terrain.at(job.truck) == :soft
  expect grounds.has(:firm) and grounds.count(it => it == :soft) >= job.eyes
}

test "a machine parks on land within its reach, and a winch reaches further" {
  expect offered(causeway(), :tractor) == ["C3", "D3", "C4"]
  expect offered(causeway(), :winch) == ["D2", "C3", "D3", "C4"]
}

test "nothing can be hooked to a full truck or to a machine that isn't stuck" {
  var rescue = causeway()
  rescue.place(Placement { kind: :tractor, spot: soft_spot, towed: 0 })
  expect offered(rescue, :quad).is_empty()
  rescue.roll([0, 8])
  expect offered(rescue, :quad) == ["D2", "D3", "C4"]
  expect rescue.placements(:quad).all(placement => placement.towed == 1)
}

test "ground stays churned after the machine that failed on it has left" {
  var rescue = causeway()
  rescue.place(Placement { kind: :tractor, spot: firm_spot, towed: 0 })
  rescue.roll([0, 8])
  rescue.recall(1)
  expect rescue.terrain.at(firm_spot) == :churned
  rescue.place(Placement { kind: :digger, spot: firm_spot, towed: 0 })
  expect rescue.procession.vehicles[2].state == :on_soft
}

test "a good pull clears the bog" {
  var rescue = causeway()
  rescue.place(Placement { kind: :digger, spot: soft_spot, towed: 0 })
  expect not rescue.is_truck_out()
  rescue.roll([0, 9])
  expect rescue.is_truck_out() and rescue.present().is_empty()
}

test "things settle twice as fast in the rain, and only then" {
  job = jobs.all[each(0..5)]
  var rescue = Rescue(job)
  rescue.roll([0])
  expect rescue.procession.vehicles[0].depth() - job.depth
    == if job.weather == :rain { 2 } else { 1 }
}

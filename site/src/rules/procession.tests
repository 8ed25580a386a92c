import ./tangles { spot }

test "rescuers are hooked to the truck, with slack in a long line" {
  var procession = Procession(spot(1), 9)
  procession.hook(:tractor, spot(2), false, 0)
  procession.hook(:digger, spot(3), true, 0)
  expect procession.vehicles.map(vehicle => vehicle.state) == [:stuck(9), :on_soft, :on_firm]
  expect procession.vehicles.map(vehicle => vehicle.slack) == [0, 0, 2]
  expect procession.rescuers(0) == [1, 2]
  expect procession.leads() == [0] and procession.lead_of(2) == 0
}

test "a recalled machine takes its line with it" {
  var procession = Procession(spot(1), 9)
  procession.hook(:tractor, spot(2), false, 0)
  procession.hook(:digger, spot(3), true, 0)
  procession.recall(1)
  expect procession.rescuers(0) == [2]
  expect procession.leads() == [0]
}

fn states(procession: Procession) -> List<State> {
  procession.vehicles.map(vehicle => vehicle.state)
}

// A tractor and a digger have sunk beside the truck, and a quad is hooked to the tractor.
fn after_one_failure() -> Procession {
  var procession = Procession(spot(1), 9)
  procession.hook(:tractor, spot(2), false, 0)
  procession.hook(:digger, spot(0), false, 0)
  procession.settle([false, true, true], 1)
  procession.hook(:quad, spot(3), true, 1)
  procession
}

test "failures on soft ground sink by their weight, and the truck settles" {
  expect states(after_one_failure()) == [:stuck(10), :stuck(3), :stuck(4), :on_firm]
}

test "firm ground forgives one failure" {
  var procession = after_one_failure()
  procession.settle([false, false, false, true], 2)
  expect states(procession) == [:stuck(12), :stuck(5), :stuck(6), :on_soft]
  procession.settle([false, false, false, true], 2)
  expect states(procession) == [:stuck(14), :stuck(7), :stuck(8), :stuck(1)]
}

test "a machine that's freed in vain sinks again, but only by its weight" {
  var procession = after_one_failure()
  procession.settle([false, false, false, true], 1)
  procession.settle([false, true, false, true], 1)
  expect states(procession) == [:stuck(12), :stuck(3), :stuck(6), :stuck(1)]
}

test "a machine that the truck leaves behind leads a chain of its own" {
  var procession = after_one_failure()
  procession.hook(:pickup, Spot { column: 0, row: 1 }, false, 2)
  procession.settle([true, true, false, true, true], 1)
  expect states(procession) == [:gone, :gone, :stuck(5), :gone, :stuck(2)]
  expect procession.leads() == [2]
  expect procession.lead_of(4) == 2 and procession.lines_to_lead(4) == 1
}

test "wide tracks halve each sinking, and don't slow the settling" {
  var procession = Procession(spot(1), 20)
  procession.hook(:bulldozer, spot(2), false, 0, fitting: :wide_tracks)
  for (is_freed, need) in [(true, 3), (false, 5), (true, 3)] {
    procession.settle([false, is_freed], 2)
    expect procession.vehicles[1].state == :stuck(need)
  }
}

test "a moved line has its own slack, and takes its machine's rescuers along" {
  var procession = after_one_failure()
  procession.move_line(1, 2)
  expect procession.vehicles.map(vehicle => vehicle.tows) == [none, some(2), some(0), some(1)]
  expect procession.vehicles[1].slack == 2 and procession.lines_to_lead(3) == 3
  expect procession.leads_to(3, 2) and not procession.leads_to(2, 1)
  procession.move_line(1, 0)
  expect procession == after_one_failure()
}

test "a machine that tows a later arrival only gets out if that one does" {
  var procession = after_one_failure()
  procession.move_line(1, 2)
  procession.settle([true, true, false, true], 1)
  expect states(procession) == [:gone, :stuck(3), :stuck(5), :on_soft]
  expect procession.leads() == [2] and procession.lead_of(3) == 2
}

fn spot(column: u8) -> Spot { Spot { column, row: 2 } }

test "rescuers are hooked to the truck, with slack in a long line" {
  var procession = Procession(spot(1), 9)
  procession.hook(:tractor, spot(2), false, 0)
  procession.hook(:digger, spot(3), true, 0)
  expect procession.vehicles.map(vehicle => vehicle.state) == [:stuck(9), :on_soft, :on_firm]
  expect procession.vehicles.map(vehicle => vehicle.slack) == [0, 0, 2]
  expect procession.rescuers(0) == [1, 2]
  expect procession.leads() == [0] and procession.lead_of(2) == 0
}

test "a recalled machine takes its line with it" {
  var procession = Procession(spot(1), 9)
  procession.hook(:tractor, spot(2), false, 0)
  procession.hook(:digger, spot(3), true, 0)
  procession.recall(1)
  expect procession.rescuers(0) == [2]
  expect procession.leads() == [0]
}

import ./ground { Spot }
import ./machines { Kind }
import ./procession { State }

fn fetches(kind: Kind, state: State) -> Int {
  scrap(Vehicle { kind, spot: Spot { column: 0, row: 0 }, state })
}

test "a wreck loses a tenth of its value for each 1 that it needs, down to nothing" {
  expect [1, 3, 9, 10, 11, 500].map(need => fetches(:tractor, :stuck(need)))
    == [450, 350, 50, 0, 0, 0]
  expect fetches(:quad, :stuck(1)) == 135 and fetches(:hired_tank, :stuck(9)) == 200
}

test "the truck, and machines that aren't in the mud, fetch nothing" {
  expect fetches(:truck, :stuck(1)) == 0
  expect fetches(:digger, each(State.on_firm, State.on_soft, State.gone)) == 0
}

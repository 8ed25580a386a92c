fn neighbors(spot: Spot) -> List<Text> {
  spots.filter(other => other.distance(spot) == 1).map(other => other.label())
}

test "a patch touches six others, which depend on its row" {
  expect neighbors(Spot { column: 2, row: 2 }) == ["B2", "C2", "B3", "D3", "B4", "C4"]
  expect neighbors(Spot { column: 2, row: 1 }) == ["C1", "D1", "B2", "D2", "C3", "D3"]
}

test "a distance is one more than that from the nearest neighbor" {
  for from in spots {
    for to in spots {
      nearest = spots.filter(step => step.distance(from) == 1).map(step => step.distance(to)).min()
      expect from.distance(to) == if from == to { 0 } else { (nearest else 99) + 1 }
    }
  }
}

test "a plan is read from left to right, and only firm ground can be churned" {
  var terrain = Terrain("# # . ~ ^")
  for spot in spots[1..5] { terrain.churn(spot) }
  expect spots[..5].map(spot => terrain.at(spot)) == [:firm, :churned, :soft, :water, :trees]
  expect terrain.at(Spot { column: 200, row: 0 }) == :water
}

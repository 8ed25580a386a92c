test "only a long line loses pull, and a winch's never does" {
  expect Kind.tractor.slack(1) == 0
  expect Kind.tractor.slack(2) == 2
  expect Kind.winch.slack(3) == 0
}

test "hiring gets dearer with each pull, but your own diesel doesn't" {
  expect [0, 1, 4].map(pulls => Kind.hired_bulldozer.price(pulls)) == [240, 360, 720]
  expect [0, 1, 4].map(pulls => Kind.bulldozer.price(pulls)) == [80, 80, 80]
}

test "only a long line loses pull, and a winch's never does" {
  expect Machine { kind: :tractor }.slack(1) == 0
  expect Machine { kind: :tractor }.slack(2) == 2
  expect Machine { kind: :winch }.slack(3) == 0
}

test "hiring gets dearer with each pull, but your own diesel doesn't" {
  expect [0, 1, 4].map(pulls => Kind.hired_bulldozer.price(pulls)) == [240, 360, 720]
  expect [0, 1, 4].map(pulls => Kind.bulldozer.price(pulls)) == [80, 80, 80]
}

// The proofs hold whatever these figures are, and a change to one changes every saved season.
test "each machine has the die, weight, eyes, reach, rate and value that saved games rely on" {
  figures = (fleet + for_hire).map(
    it => "{it.name} d{it.sides} {it.weight} {it.eyes} {it.reach} £{it.rate} £{it.value}"
  )
  expect figures == [
    "quad d4 1 1 2 £10 £150",
    "pickup d6 2 1 2 £20 £250",
    "winch d6 2 1 3 £30 £400",
    "tractor d8 3 1 2 £40 £500",
    "digger d10 4 2 2 £60 £700",
    "bulldozer d12 5 2 2 £80 £1000",
    "hired_tractor d8 3 1 2 £120 £500",
    "hired_bulldozer d12 5 2 2 £240 £1000",
    "hired_tank d20 9 2 2 £500 £2000",
  ]
}

test "each fitting changes its own figure, and no other" {
  bulldozers = Fitting.all.map(fitting => Machine { kind: :bulldozer, fitting })
  expect bulldozers.map(it => "d{it.sides()} {it.weight()} {it.slack(2)} {it.eyes()}")
    == ["d14 5 2 2", "d12 3 2 2", "d12 5 0 2", "d12 5 2 3"]
  expect fleet.map(kind => Machine { kind, fitting: :wide_tracks }.weight()) == [1, 1, 1, 2, 2, 3]
}

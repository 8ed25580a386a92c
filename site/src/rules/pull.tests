import ./tangles { chain, reversed_chain, spot }

test "one lucky pull runs down the whole chain" {
  efforts = resolve(chain(), [0, 4, 3, 6])

  // The tractor sends 6 - 2, the quad 4 - 1 + 3, and the pickup 6 - 2 + 4.
  expect efforts.map(effort => effort.sent) == [0, 8, 6, 4]
  expect efforts.map(effort => effort.received) == [8, 6, 4, 0]
  expect efforts.all(effort => effort.is_free)
}

test "a pull follows the lines, and not the order of arrival" {
  efforts = resolve(reversed_chain(), [0, 4, 3, 0, 8])

  // The tractor sends 8 - 2, the pickup 6 - 2 + 4, and the quad 8 - 1 + 3 - 2.
  expect efforts.map(effort => effort.sent) == [0, 8, 8, 0, 6]
  expect efforts.map(effort => effort.received) == [8, 6, 8, 0, 0]
  expect reversed_chain().outermost_first() == [4, 1, 2, 0]
}

test "a pull that's 1 short of what the truck needs doesn't free it" {
  expect resolve(chain(), [0, 3, 3, 6]).map(effort => effort.is_free) == [false, true, true, true]
}

test "a machine that stays stuck doesn't roll, and slack can't make a pull negative" {
  efforts = resolve(chain(), [0, 6, 4, 1])
  expect efforts.map(effort => effort.roll) == [0, 0, 0, 1]
  expect efforts.all(effort => effort.sent == 0)
}

test "a machine with two rescuers gets both their pulls, and still rolls once" {
  var procession = Procession(spot(0), 20)
  procession.hook(:bulldozer, spot(1), false, 0)
  procession.settle([false, true], 1)
  procession.hook(:tractor, spot(2), false, 1)
  procession.hook(:winch, spot(3), false, 1)
  expect resolve(procession, [0, 10, 7, 6]).map(effort => effort.received) == [18, 13, 0, 0]
}

test "every throw of a d6, a d4 and a d8 comes up about as often as the others" {
  procession = chain()
  var seen = Map<List<u8>, Int>()
  for pulls in 0..192 * 100 {
    var dice = random.stream(1, pulls)
    seen.get_or_insert(throw_dice(procession, edit dice), 0) += 1
  }

  // That's four standard deviations on each side of 100.
  expect seen.size == 192 and seen.all((_, count) => 60 <= count <= 140)
}

test "a big engine's die shows each of its fourteen faces, and no other" {
  var procession = Procession(spot(0), 20), dice = random.new(1)
  procession.hook(:bulldozer, spot(1), false, 0, fitting: :big_engine)
  rolls = Set.of(List.filled_by(400, _ => throw_dice(procession, edit dice)[1]))
  expect rolls.size == 14 and rolls.has(1) and rolls.has(14)
}

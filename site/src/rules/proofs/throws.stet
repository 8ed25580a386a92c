// The steps behind the claims of throws.stet.
part of throws

spec fn sent_from(efforts: [Effort], at: Int, from: Int) -> Int {
  require 0 <= from <= efforts.size

  pull.sent_to(efforts[from..], at)
}

proof fn earlier_efforts_add_nothing(efforts: [Effort], at: Int, from: Int) {
  require 0 <= from <= efforts.size, every i in 0..from { efforts[i].sent_to != at }
  claim sent_from(efforts, at, from) == pull.sent_to(efforts, at)

  if from > 0 { earlier_efforts_add_nothing(efforts, at, from - 1) }
}

proof fn later_efforts_add_up(
  procession: Procession,
  rolls: [u8],
  efforts: [Effort],
  at: Int,
  from: Int,
) {
  require pull.is_resolved(procession.vehicles, rolls, efforts), 0 <= from <= efforts.size
  decreases efforts.size - from
  claim sent_from(efforts, at, from)
    == pull_on(procession.vehicles, rolls.map(roll => Int(roll)), at, from)

  if from < efforts.size {
    later_efforts_add_up(procession, rolls, efforts, at, from + 1)
    later_efforts_add_up(procession, rolls, efforts, from, from + 1)
    earlier_efforts_add_nothing(efforts, from, from + 1)
  }
}

// What the end of a pull has to do. None of this runs.
part of procession

// What becomes of a vehicle that didn't get out, in the words of the page's handbook.
spec fn has_failed(was: Vehicle, now: Vehicle, was_freed: Bool, settling: Int) -> Bool {
  match was.state {
    // Firm ground forgives one failure, and the next is on soft ground.
    :on_firm => now.state == :on_soft
    :on_soft => now.state is :stuck(sunk) and sunk == was.machine().weight()

    // One that was freed in vain sinks afresh, and one that didn't budge goes deeper.
    :stuck(_) if was_freed => now.state is :stuck(sunk) and sunk == was.machine().weight()
    :stuck(depth) => now.state is :stuck(sunk) and sunk == depth + settling
    :gone => now.state == :gone
  }
}

// All that the end of a pull does, which leaves only one possible `after`.
pub spec fn is_settled(before: [Vehicle], after: [Vehicle], freed: [Bool], settling: Int) -> Bool {
  after.size == before.size and freed.size == before.size and every at, was in before {
    now = after[at]
    keeps_line = was.tows is some(towed) and not is_line_free(before, towed, freed)
    now.kind == was.kind
      and now.fitting == was.fitting
      and now.spot == was.spot
      and now.slack == was.slack
      and (if keeps_line { now.tows == was.tows } else { now.tows is none })
      and if is_line_free(before, at, freed) {
        now.state == :gone
      } else {
        has_failed(was, now, freed[at], settling)
      }
  }
}

// These are second checks, on purpose. `Procession.settle` is proved to match `is_settled`, so a
// slip that they shared would go unseen unless it broke one of these.
pub proof fn settling_does_no_harm(
  before: Procession,
  after: [Vehicle],
  freed: [Bool],
  settling: Depth,
) {
  require is_settled(before.vehicles, after, freed, settling)
  claim after.size == before.vehicles.size

  // A vehicle gets out exactly when its whole line comes free.
  claim every at, was in before.vehicles {
    if was.state != :gone {
      (after[at].state == :gone) == is_line_free(before.vehicles, at, freed)
    }
  }

  // Nothing is forgiven twice, comes back once it's gone, or drives off while what it tows is
  // stuck.
  claim every vehicle in after { vehicle.state != :on_firm }
  claim every at, was in before.vehicles {
    if was.state == :gone { after[at] == was }
  }

  claim every at, was in before.vehicles {
    if was.tows is some(towed) and after[at].state == :gone { after[towed].state == :gone }
  }

  // Nothing leaves the bog unless it was freed, and a lead that was freed always does.
  claim every at, was in before.vehicles {
    if was.is_stuck() and not freed[at] { after[at].is_stuck() }
  }

  claim every at, was in before.vehicles {
    if was.is_lead() and freed[at] { after[at].state == :gone }
  }

  // A rescuer on soft ground sinks if the vehicle that it tows doesn't come free.
  claim every at, was in before.vehicles {
    if was.state == :on_soft and was.tows is some(towed) and not freed[towed] {
      after[at].is_stuck()
    }
  }
}

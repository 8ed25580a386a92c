// Which of your six machines you still have.
import ./dealer { Purchase }
import ./machines { Kind }

pub type Yard { lost: Set<Kind> = Set() }
  claim every kind in @lost { machines.fleet.has(kind) }

pub fn Yard.new() -> Yard {
  claim every kind: Kind { not result.has_lost(kind) }

  Yard {}
}

pub fn Yard.has_lost(self, kind: Kind) -> Bool { @lost.has(kind) }

// Whether the dealer would sell you this.
pub fn Yard.lacks(self, purchase: Purchase) -> Bool {
  match purchase {
    :replacement(kind) => @has_lost(kind)
  }
}

pub fn Yard.add(edit self, purchase: Purchase) {
  require @lacks(purchase)

  match purchase {
    :replacement(kind) => _ = @lost.swap_remove(kind)
  }
}

pub fn Yard.remove(edit self, purchase: Purchase) {
  match purchase {
    :replacement(kind) => @lose([kind])
  }
}

// The hire firm's machines were never yours, so they leave no gap.
pub fn Yard.lose(edit self, kinds: [Kind]) {
  for kind in kinds {
    if machines.fleet.has(kind) { @lost.add(kind) }
  }
}

// Which of your six machines you still have, and how they're fitted.
import ./dealer { Purchase }
import ./machines { Fitting, Kind, Machine }

// There's one place for each machine, and one for its fitting, so neither can be doubled.
pub type Yard { lost: Set<Kind> = Set(), fittings: Map<Kind, Fitting> = Map() }
  claim every kind in @lost { machines.fleet.has(kind) }
  claim every kind, fitting in @fittings { dealer.fits(kind, fitting) and not @lost.has(kind) }

pub fn Yard.new() -> Yard {
  claim every kind: Kind { not result.has_lost(kind) and result.fitting(kind) is none }

  Yard {}
}

pub fn Yard.has_lost(self, kind: Kind) -> Bool { @lost.has(kind) }

pub fn Yard.fitting(self, kind: Kind) -> Fitting? { @fittings.get(kind) }

pub fn Yard.machine(self, kind: Kind) -> Machine { Machine { kind, fitting: @fitting(kind) } }

pub spec fn Yard.has(self, purchase: Purchase) -> Bool {
  match purchase {
    :replacement(kind) => machines.fleet.has(kind) and not @has_lost(kind)
    :fitting(kind, fitting) => @fitting(kind) == fitting
  }
}

// What the dealer would charge for all that's in it.
pub spec fn Yard.worth(self) -> Int {
  machines.fleet.sum(kind => {
    if @has_lost(kind) {
      0
    } else {
      kind.value / 2 + if @fitting(kind) is none { 0 } else { 2 * kind.value / 5 }
    }
  })
}

// Whether the dealer would sell you this.
pub fn Yard.lacks(self, purchase: Purchase) -> Bool {
  match purchase {
    :replacement(kind) => @has_lost(kind)
    :fitting(kind, fitting) =>
      dealer.fits(kind, fitting) and not @has_lost(kind) and @fitting(kind) is none
  }
}

pub fn Yard.add(edit self, purchase: Purchase) {
  require @lacks(purchase)
  claim @worth() == old @worth() + purchase.price()

  match purchase {
    :replacement(kind) => _ = @lost.swap_remove(kind)
    :fitting(kind, fitting) => @fittings[kind] = fitting
  }
}

pub fn Yard.remove(edit self, purchase: Purchase) {
  proved require @has(purchase)
  claim @worth()
    == old @worth()
      - purchase.price()
      - if old @fitted_to(purchase) is some(fitting) { fitting.price() } else { 0 }
  claim every other: Purchase {
    if old @has(other) and other != purchase and old @fitted_to(purchase) != other { @has(other) }
  }

  match purchase {
    :replacement(kind) => @lose([kind])
    :fitting(kind, _) => _ = @fittings.swap_remove(kind)
  }
}

// The fitting that would go too, if this purchase were taken back.
pub fn Yard.fitted_to(self, purchase: Purchase) -> Purchase? {
  :replacement(kind) = purchase else return none
  some(:fitting(kind, try @fitting(kind)))
}

// The hire firm's machines were never yours, so they leave no gap.
pub fn Yard.lose(edit self, kinds: [Kind]) {
  claim every kind: Kind {
    @has_lost(kind) == (old @has_lost(kind) or (kinds.has(kind) and machines.fleet.has(kind)))
      and @fitting(kind) == if kinds.has(kind) { none } else { old @fitting(kind) }
  }

  for kind in kinds {
    _ = @fittings.swap_remove(kind)
    if machines.fleet.has(kind) { @lost.add(kind) }
  }
}

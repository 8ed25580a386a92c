// The terms that a season's claims are written in. None of this runs. It's written apart from the
// code on purpose, so that one slip can't change both.
part of season

// Whether this is one of your own machines, and is in the bog.
spec fn is_out_of_yard(vehicle: Vehicle) -> Bool {
  vehicle.kind != :truck and not vehicle.kind.is_hired() and vehicle.state != :gone
}

spec fn in_the_mud(vehicles: [Vehicle]) -> [Kind] {
  vehicles.filter(it => it.state is :stuck(_) and it.kind != :truck).map(it => it.kind)
}

// A job starts on its own ground, with just its truck.
spec fn is_untouched(now: Season, job_index: Int) -> Bool {
  job = jobs.all.get(job_index) else return false
  now.last_pull is none
    and identical(now.rescue.job, job)
    and identical(now.rescue.terrain, job.terrain)
    and now.rescue.procession.vehicles
      == [Vehicle { kind: :truck, spot: job.truck, state: :stuck(job.depth) }]
}

// There's always another to hire, but your own machine has to be in the yard.
spec fn Season.can_send(self, kind: Kind) -> Bool {
  kind.is_hired()
    or (not @yard.has_lost(kind) and every vehicle in @rescue.procession.vehicles {
      vehicle.kind != kind or vehicle.state == :gone
    })
}

// Which moves each stage allows.
spec fn Season.is_legal(self, move: Move) -> Bool {
  in_bog = @rescue.procession.vehicles
  match (@stage, move) {
    (:working, :send(placement)) => @can_send(placement.kind) and @rescue.has_room_for(placement)
    (:working, :recall(at)) => in_bog.get(at)?.state is some(:on_firm | :on_soft)
    (:working, :move_line(machine, towed)) => @rescue.can_move_line(machine, towed)
    (:working, :pull) => any vehicle in in_bog { vehicle.state is :on_firm | :on_soft }
    (:working, :abandon | :abandon_for_scrap) | (:cleared | :abandoned, :move_on) => true
    (:cleared | :abandoned, :visit_dealer) => @earlier_accounts.size < 4
    (:at_dealer, :buy(:replacement(kind))) => @yard.has_lost(kind)
    (:at_dealer, :buy(:fitting(kind, fitting))) => machines.fleet.has(kind)
      and not @yard.has_lost(kind)
      and @yard.fitting(kind) is none
      and (kind, fitting) is not ((:quad, :wide_tracks) | (:winch, :cable_drum))
    (:at_dealer, :take_back(purchase)) => @account.bought.has(purchase)
    (:at_dealer, :start_job) => true
    else => false
  }
}

spec fn has_its_effect_on_the_bog(was: Season, move: Move, now: Season) -> Bool {
  require was.is_legal(move)

  vehicles = was.rescue.procession.vehicles
  match move {
    :send(placement) => is_rearranged(
      was,
      vehicles + [was.rescue.arrival(placement, was.yard.fitting(placement.kind))],
      now,
    )
    :recall(at) => is_rearranged(
      was,
      vehicles.with_item_at(at, Vehicle { ..vehicles[at], state: :gone, tows: none }),
      now,
    )
    :move_line(machine, towed) =>
      is_rearranged(was, procession.rehooked(vehicles, machine, towed), now)
    :pull => is_pulled(was, was.next_rolls(), now)
    :abandon | :abandon_for_scrap => now.stage == :abandoned and identical(now.rescue, was.rescue)
    :visit_dealer => now.stage == :at_dealer and is_untouched(now, was.earlier_accounts.size + 1)
    :buy(_) | :take_back(_) => is_rearranged(was, vehicles, now)
    :start_job => now.stage == :working and is_untouched(now, was.earlier_accounts.size)
    :move_on => has_moved_on(was, now)
  }
}

// Nothing in the bog has changed but the vehicles, which are now these.
spec fn is_rearranged(was: Season, vehicles: [Vehicle], now: Season) -> Bool {
  now.rescue.procession.vehicles == vehicles
    and identical(now.rescue.job, was.rescue.job)
    and identical(now.rescue.terrain, was.rescue.terrain)
    and now.stage == was.stage
    and now.last_pull == was.last_pull
}

// A pull resolves these rolls, settles just what that gave, and reports what really happened.
spec fn is_pulled(was: Season, rolls: [u8], now: Season) -> Bool {
  report = now.last_pull else return false
  (before, after) = (was.rescue.procession.vehicles, now.rescue.procession.vehicles)
  freed = report.efforts.map(effort => effort.is_free)
  report.before.vehicles == before
    and report.after.vehicles == after
    and identical(now.rescue.job, was.rescue.job)
    and pull.is_thrown(before, was.dice(), rolls)
    and pull.is_resolved(before, rolls, report.efforts)
    and procession.is_settled(before, after, freed, was.rescue.job.settling)
    and rescue.is_churned(was.rescue.terrain, now.rescue.terrain, after)
    and now.stage == if after.all(vehicle => vehicle.state == :gone) { :cleared } else { :working }
}

// The season ends after its fifth job. Before that, the next job starts.
spec fn has_moved_on(was: Season, now: Season) -> Bool {
  next = was.earlier_accounts.size + 1
  if next == 5 {
    return now.stage == :finished and identical(now.rescue, was.rescue)
  }

  now.stage == :working and is_untouched(now, next)
}

spec fn Season.pulls_made(self) -> Int {
  @earlier_accounts.sum(account => account.pulls) + @account.pulls
}

spec fn balance(account: Account) -> Int {
  account.fee
    - account.bought.values().sum()
    - account.spent
    - account.lost.sum(kind => kind.value)
    + account.scrap
}

spec fn Season.money(self) -> Int { @earlier_accounts.sum(balance) + balance(@account) }

spec fn Season.cost_of_pull(self) -> Int {
  @rescue.procession.vehicles.sum(vehicle => {
    halves = if vehicle.kind.is_hired() { 2 + @account.pulls } else { 2 }
    if vehicle.state is :on_firm | :on_soft { vehicle.kind.rate / 2 * halves } else { 0 }
  })
}

spec fn fee_earned(was: Season, now: Season) -> Int {
  (before, after) = (was.rescue.procession.vehicles[0], now.rescue.procession.vehicles[0])
  if before.state != :gone and after.state == :gone { was.rescue.job.fee } else { 0 }
}

// A pull costs the bill that was shown, and earns the fee if it's the one that gets the truck out.
// Walking away costs what's in the mud, less the scrap that was offered. The dealer charges the
// price or pays the refund, and no other move touches the money.
spec fn takings(was: Season, move: Move, now: Season) -> Int {
  match move {
    :pull => fee_earned(was, now) - was.cost_of_pull()
    :abandon => -in_the_mud(was.rescue.procession.vehicles).sum(kind => kind.value)
    :abandon_for_scrap =>
      was.scrap() - in_the_mud(was.rescue.procession.vehicles).sum(kind => kind.value)
    :buy(purchase) => -purchase.price()
    :take_back(purchase) => was.refund(purchase) else 0
    :send(_) | :recall(_) | :move_line(_, _) | :visit_dealer | :start_job | :move_on => 0
  }
}

// Whether a move leaves a machine lost, and the fitting that it leaves on it.
spec fn fate(was: Season, move: Move, kind: Kind) -> (Bool, Fitting?) {
  is_sunk = machines.fleet.has(kind) and in_the_mud(was.rescue.procession.vehicles).has(kind)
  match move {
    :abandon | :abandon_for_scrap if is_sunk => (true, none)
    :buy(:replacement(its)) if its == kind => (false, none)
    :buy(:fitting(its, fitting)) if its == kind => (false, some(fitting))
    :take_back(:replacement(its)) if its == kind => (true, none)
    :take_back(:fitting(its, _)) if its == kind => (false, none)
    else => (was.yard.has_lost(kind), was.yard.fitting(kind))
  }
}

// No pull is free, and a new job starts with clean books.
spec fn has_its_pulls_booked(was: Season, move: Move, now: Season) -> Bool {
  match move {
    :pull => now.account.pulls == was.account.pulls + 1 and now.account.spent > was.account.spent
    :visit_dealer | :move_on if now.stage != :finished => now.account == Account {}
    else => now.account.pulls == was.account.pulls and now.account.spent == was.account.spent
  }
}

// A purchase stays in its job's books until it's taken back, or the replacement that it's fitted to
// is.
spec fn has_its_purchases_booked(was: Season, move: Move, now: Season) -> Bool {
  if now.earlier_accounts.size != was.earlier_accounts.size { return true }
  every purchase: Purchase {
    was_bought = was.account.bought.has(purchase)
    now.account.bought.has(purchase) == match move {
      :buy(added) => was_bought or purchase == added
      :take_back(returned) =>
        was_bought and purchase != returned and was.yard.fitted_to(returned) != purchase
      else => was_bought
    }
  }
}

// A job's books are never touched once you've left it.
spec fn keeps_earlier_books(was: Season, now: Season) -> Bool {
  has_left_job = was.stage is :cleared | :abandoned and now.stage is :at_dealer | :working
  now.earlier_accounts == was.earlier_accounts + if has_left_job { [was.account] } else { [] }
}

// No deal makes you richer or poorer, counting the yard at its price.
spec fn no_deal_changes_your_worth(was: Season, now: Season) -> Bool {
  if was.stage != :at_dealer { return true }
  now.money() + now.yard.worth() == was.money() + was.yard.worth()
}

spec fn scrapping_always_costs(was: Season, move: Move, now: Season) -> Bool {
  if move != :abandon_for_scrap or not was.allows(move) or was.sunk().is_empty() { return true }
  now.money() < was.money()
}

// Moving a line gains and costs nothing, and leaves every vehicle where it is and as deep.
spec fn moving_a_line_is_free(was: Season, move: Move, now: Season) -> Bool {
  if move is not :move_line(_, _) { return true }
  (before, after) = (was.rescue.procession.vehicles, now.rescue.procession.vehicles)
  now.account == was.account
    and now.money() == was.money()
    and now.scrap() == was.scrap()
    and now.cost_of_pull() == was.cost_of_pull()
    and after.size == before.size
    and every at, vehicle in after {
      vehicle.spot == before[at].spot and vehicle.state == before[at].state
    }
}

// `fate` only implies this for as long as `is_legal` refuses a fitting for a lost machine.
spec fn lost_machines_must_be_bought(was: Season, move: Move, now: Season) -> Bool {
  every kind: Kind {
    if was.yard.has_lost(kind) and not now.yard.has_lost(kind) { move == :buy(:replacement(kind)) }
  }
}

// The odds that are offered for a moved line are those that the gauges are drawn from once it has
// moved, and unless it stalls, they're a lead's, which has a gauge. This is only here for its
// claim.
pub fn is_offer_kept(take season: Season, machine: Size, towed: Size) -> ProofOnly<Bool> {
  require season.allows(:move_line(machine, towed))
  claim result

  offer = season.rescue.outlook_of_move(machine, towed)
  season.play(:move_line(machine, towed))
  chains = season.rescue.procession
  forecast = odds.forecast(chains)
  proof procession.line_is_stuck(chains, towed, offer.about)
  has_gauge = offer.stalls() or chains.leads().has(offer.about)
  proof_only(has_gauge and identical(offer.odds, forecast[offer.about]))
}

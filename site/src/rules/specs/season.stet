// The terms that a season's claims are written in. None of this runs. It's written apart from the
// code on purpose, so that one slip can't change both.
part of season

// Whether this is one of your own machines, and is in the bog.
spec fn is_out_of_yard(vehicle: Vehicle) -> Bool {
  vehicle.kind != :truck and not vehicle.kind.is_hired() and vehicle.state != :gone
}

spec fn in_the_mud(vehicles: [Vehicle]) -> [Kind] {
  vehicles.filter(it => it.state is :stuck(_) and it.kind != :truck).map(it => it.kind)
}

// A job starts on its own ground, with just its truck.
spec fn is_untouched(now: Season, job_index: Int) -> Bool {
  job = jobs.all.get(job_index) else return false
  now.last_pull is none
    and identical(now.rescue.job, job)
    and identical(now.rescue.terrain, job.terrain)
    and now.rescue.procession.vehicles
      == [Vehicle { kind: :truck, spot: job.truck, state: :stuck(job.depth) }]
}

// There's always another to hire, but your own machine has to be in the yard.
spec fn Season.can_send(self, kind: Kind) -> Bool {
  kind.is_hired()
    or (not @yard.has_lost(kind) and every vehicle in @rescue.procession.vehicles {
      vehicle.kind != kind or vehicle.state == :gone
    })
}

// Nothing in the bog has changed but the vehicles, which are now these.
spec fn is_rearranged(was: Season, vehicles: [Vehicle], now: Season) -> Bool {
  now.rescue.procession.vehicles == vehicles
    and identical(now.rescue.job, was.rescue.job)
    and identical(now.rescue.terrain, was.rescue.terrain)
    and now.stage == was.stage
    and now.last_pull == was.last_pull
}

// A pull resolves these rolls, settles just what that gave, and reports what really happened.
spec fn is_pulled(was: Season, rolls: [u8], now: Season) -> Bool {
  report = now.last_pull else return false
  (before, after) = (was.rescue.procession.vehicles, now.rescue.procession.vehicles)
  freed = report.efforts.map(effort => effort.is_free)
  report.before.vehicles == before
    and report.after.vehicles == after
    and identical(now.rescue.job, was.rescue.job)
    and pull.is_thrown(before, was.dice(), rolls)
    and pull.is_resolved(before, rolls, report.efforts)
    and procession.is_settled(before, after, freed, was.rescue.job.settling)
    and rescue.is_churned(was.rescue.terrain, now.rescue.terrain, after)
    and now.stage == if after.all(vehicle => vehicle.state == :gone) { :cleared } else { :working }
}

// The season ends after its fifth job. Before that, the next job starts.
spec fn has_moved_on(was: Season, now: Season) -> Bool {
  next = was.earlier_accounts.size + 1
  if next == 5 {
    return now.stage == :finished and identical(now.rescue, was.rescue)
  }

  now.stage == :working and is_untouched(now, next)
}

spec fn Season.pulls_made(self) -> Int {
  @earlier_accounts.sum(account => account.pulls) + @account.pulls
}

spec fn balance(account: Account) -> Int {
  account.fee
    - account.bought.values().sum()
    - account.spent
    - account.lost.sum(kind => kind.value)
    + account.scrap
}

spec fn Season.money(self) -> Int { @earlier_accounts.sum(balance) + balance(@account) }

spec fn Season.cost_of_pull(self) -> Int {
  @rescue.procession.vehicles.sum(vehicle => {
    halves = if vehicle.kind.is_hired() { 2 + @account.pulls } else { 2 }
    if vehicle.state is :on_firm | :on_soft { vehicle.kind.rate / 2 * halves } else { 0 }
  })
}

spec fn fee_earned(was: Season, now: Season) -> Int {
  (before, after) = (was.rescue.procession.vehicles[0], now.rescue.procession.vehicles[0])
  if before.state != :gone and after.state == :gone { was.rescue.job.fee } else { 0 }
}

// Whether a move leaves a machine lost, and the fitting that it leaves on it.
spec fn fate(was: Season, move: Move, kind: Kind) -> (Bool, Fitting?) {
  is_sunk = machines.fleet.has(kind) and in_the_mud(was.rescue.procession.vehicles).has(kind)
  match move {
    :abandon | :abandon_for_scrap if is_sunk => (true, none)
    :buy(:replacement(its)) if its == kind => (false, none)
    :buy(:fitting(its, fitting)) if its == kind => (false, some(fitting))
    :take_back(:replacement(its)) if its == kind => (true, none)
    :take_back(:fitting(its, _)) if its == kind => (false, none)
    else => (was.yard.has_lost(kind), was.yard.fitting(kind))
  }
}

// The odds that are offered for a moved line are those that the gauges are drawn from once it has
// moved, and unless it stalls, they're a lead's, which has a gauge. This is only here for its
// claim.
pub fn is_offer_kept(take season: Season, machine: Size, towed: Size) -> ProofOnly<Bool> {
  require season.allows(:move_line(machine, towed))
  claim result

  offer = season.rescue.outlook_of_move(machine, towed)
  season.play(:move_line(machine, towed))
  chains = season.rescue.procession
  forecast = odds.forecast(chains)
  proof procession.line_is_stuck(chains, towed, offer.about)
  has_gauge = offer.stalls() or chains.leads().has(offer.about)
  proof_only(has_gauge and identical(offer.odds, forecast[offer.about]))
}

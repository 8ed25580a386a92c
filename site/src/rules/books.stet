// A season's money: what each job has made, and what the next move would cost or fetch.
part of season

// The books for one job.
pub data Account {
  bought: Map<Purchase, Int> = Map(),  // What was paid for each thing, on the visit before it.
  pulls: Int = 0,
  fee: Int = 0,
  spent: Int = 0,
  lost: List<Kind> = [],
  scrap: Int = 0,
}

pub fn Account.purchases(self) -> Int { @bought.values().sum() }

pub fn Account.written_off(self) -> Int { @lost.sum(kind => kind.value) }

pub fn Account.profit(self) -> Int { @fee - @purchases() - @spent - @written_off() + @scrap }

pub fn Season.accounts(self) -> List<Account> { (copy @earlier_accounts) + [copy @account] }

pub fn Season.profit(self) -> Int {
  claim result == @money()

  @accounts().sum(account => account.profit())
}

// The best score that you'd have if you left this season now.
pub fn Season.best_score(self, earlier: Int?) -> Int? {
  // A season counts exactly when there's nothing left to do but close its books.
  spec is_over = every move: Move { move == :move_on or not @allows(move) }
  claim if is_over { result is some(best) and best >= @money() } else { result == earlier }

  // A best score is never lowered or made up.
  claim if earlier is some(was) { result is some(best) and best >= was }
  claim result == earlier or result == some(@money())

  profit = @profit()
  has_ended = @stage == :finished or (@is_last_job() and @stage is :cleared | :abandoned)
  prove has_ended or @allows(:abandon) or @allows(:visit_dealer) or @allows(:start_job)
  if has_ended { max(profit, earlier else profit) } else { earlier }
}

// What the next pull will cost. Machines that have sunk aren't charged for.
pub fn Season.bill(self) -> Int {
  claim result == @cost_of_pull()

  vehicles = @rescue.procession.vehicles
  vehicles.sum(it => if it.is_parked() { it.kind.price(@account.pulls) } else { 0 })
}

// The machines that would be lost if you walked away now.
pub fn Season.sunk(self) -> List<Kind> {
  claim result == in_the_mud(@rescue.procession.vehicles)

  @rescue.procession.vehicles.filter(dealer.is_wreck).map(vehicle => vehicle.kind)
}

// What the dealer would pay for them.
pub fn Season.scrap(self) -> Int {
  claim result == @rescue.procession.vehicles.sum(dealer.scrap)
  claim if @sunk().is_empty() { result == 0 } else { 0 <= result < @sunk().sum(kind => kind.value) }

  @rescue.procession.vehicles.sum(dealer.scrap)
}

// What you'd get for taking back a purchase, if it was made on this visit.
pub fn Season.refund(self, purchase: Purchase) -> Int? {
  claim (result is none) == (@stage != :at_dealer or not @account.bought.has(purchase))
  claim if result is some(pounds) {
    pounds
      == purchase.price() + match purchase {
        :replacement(kind) if @yard.fitting(kind) is some(fitting) =>
          Purchase.fitting(kind, fitting).price()
        else => 0
      }
  }

  if @stage != :at_dealer { return none }
  paid = try @account.bought.get(purchase)
  fitting = @yard.fitted_to(purchase) else return paid
  paid + @account.bought[fitting]
}

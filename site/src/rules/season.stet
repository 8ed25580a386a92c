// A whole game of five jobs, and the moves that can be made in it. Its money is in books.stet, and
// the terms that its claims use are in specs/season.stet.
import json { Json }
import random
import ./dealer { Purchase }
import ./jobs
import ./machines { Fitting, Kind }
import ./odds
import ./procession { Procession, Vehicle }
import ./pull { Effort }
import ./rescue { Outlook, Placement, Rescue }
import ./yard { Yard }

part books, specs/season

// Saves are replayed, so a move never changes its meaning. Only seasons from before the dealer have
// an `abandon`, which earns no scrap, or `move_on` from one job straight to the next.
pub type Move =
  | send(Placement)
  | recall(Size)
  | pull
  | abandon
  | abandon_for_scrap
  | visit_dealer
  | buy(Purchase)
  | take_back(Purchase)
  | start_job
  | move_on
  | move_line(machine: Size, towed: Size)

pub Move is Json

// A pull that has been made, with the procession on each side of it.
pub data Report { before: Procession, efforts: List<Effort>, after: Procession }

// Each job but the first opens at the dealer's. It ends when the bog has been cleared or abandoned,
// and the season ends when you leave the fifth.
pub type Stage = at_dealer | working | cleared | abandoned | finished

pub type Season {
  seed: u32,
  pub readonly stage: Stage = :working,
  pub readonly rescue: Rescue,
  pub readonly yard: Yard = Yard(),
  pub readonly account: Account = Account {},
  pub readonly earlier_accounts: List<Account> = [],
  pub readonly last_pull: Report? = none,
}
  // A machine that you own is in one place, and is never at work while it's lost.
  claim every later, one in @rescue.procession.vehicles {
    every earlier, other in @rescue.procession.vehicles {
      if earlier < later and is_out_of_yard(one) and is_out_of_yard(other) {
        one.kind != other.kind
      }
    }
  }
  claim every vehicle in @rescue.procession.vehicles {
    if @stage == :working and is_out_of_yard(vehicle) { not @yard.has_lost(vehicle.kind) }
  }
  // A machine in the bog has the fitting that it has in the yard.
  claim every vehicle in @rescue.procession.vehicles {
    if @stage == :working { vehicle.fitting == @yard.fitting(vehicle.kind) }
  }
  // Each purchase cost its price. Whatever can be taken back is still in the yard, and a
  // replacement's fitting came from the same visit.
  claim every purchase, paid in @account.bought { paid == purchase.price() }
  claim every purchase, _ in @account.bought {
    if @stage == :at_dealer {
      @yard.has(purchase)
        and if @yard.fitted_to(purchase) is some(fitting) { @account.bought.has(fitting) }
    }
  }
  // You lose just the machines that are in the mud when you walk away.
  claim @account.lost
    == if @stage is :at_dealer | :working | :cleared {
      []
    } else {
      in_the_mud(@rescue.procession.vehicles)
    }
  // Scrap is paid for those machines alone, and never makes up for them.
  claim if @account.lost.is_empty() {
    @account.scrap == 0
  } else {
    0 <= @account.scrap < @account.written_off()
  }
  claim if @stage == :cleared {
    every vehicle in @rescue.procession.vehicles { vehicle.state == :gone }
  }
  // Nothing happens in the bog until you've left the dealer's.
  claim if @stage == :at_dealer {
    @account.pulls == 0 and is_untouched(self, @earlier_accounts.size)
  }
  // A job's books have its fee once if the truck is out, and otherwise have none.
  claim jobs.all.get(@earlier_accounts.size)?.fee == @rescue.job.fee
  claim @account.fee
    == if @rescue.procession.vehicles[0].state == :gone { @rescue.job.fee } else { 0 }
  claim every at, account in @earlier_accounts {
    account.fee == 0 or account.fee == jobs.all[at].fee
  }
  // The hire firm never pays you, and nothing is spent or earned without a pull.
  claim @account.pulls >= 0 and @account.spent >= 0
  claim if @account.pulls == 0 { @account.spent == 0 and @account.fee == 0 }

pub fn Season.new(seed: u32) -> Season {
  claim result.seed == seed and result.stage == :working
  claim result.account == Account {} and result.earlier_accounts.is_empty()
  claim is_untouched(result, 0)

  Season { seed, rescue: Rescue(jobs.all[0]) }
}

// A season, and the moves that led to it, which leave out any that the rules refused.
pub data Replay { season: Season, moves: List<Move> }

// The same seed and moves always give the same season, so they're all that has to be saved.
pub fn replay(seed: u32, moves: [Move]) -> Replay {
  var season = Season(seed), made = List<Move>()
  for move in moves {
    if season.play(move) { made.push(move) }
  }

  Replay { season, moves: made }
}

pub fn Season.job_number(self) -> Int { @earlier_accounts.size + 1 }

pub fn Season.is_last_job(self) -> Bool { @job_number() == jobs.all.size }

pub type Whereabouts = available | parked | stuck | lost

pub fn Season.whereabouts(self, kind: Kind) -> Whereabouts {
  claim (result == :available) == @can_send(kind)
  claim (result == :lost) == (not kind.is_hired() and @yard.has_lost(kind))
  claim if result is :parked | :stuck {
    any vehicle in @rescue.procession.vehicles {
      vehicle.kind == kind
        and if result == :stuck { vehicle.is_stuck() } else { vehicle.is_parked() }
    }
  }

  if kind.is_hired() { return :available }
  if @yard.has_lost(kind) { return :lost }
  vehicle = @rescue.present().first_where(it => it.kind == kind) else return :available
  if vehicle.is_stuck() { :stuck } else { :parked }
}

pub fn Season.placements(self, kind: Kind) -> List<Placement> {
  if @stage == :working and @whereabouts(kind) == :available {
    @rescue.placements(kind)
  } else {
    []
  }
}

// The vehicles that a sunk machine's line could be moved to.
pub fn Season.other_hooks(self, machine: Size) -> List<Size> {
  claim every towed: Size {
    result.has(towed) == (@stage == :working and @rescue.can_move_line(machine, towed))
  }

  if @stage == :working { @rescue.other_hooks(machine) } else { [] }
}

// What a placement would give, with its machine as it's fitted.
pub fn Season.outlook(self, placement: Placement) -> Outlook {
  claim identical(result, @rescue.outlook(placement, @yard.fitting(placement.kind)))

  @rescue.outlook(placement, @yard.fitting(placement.kind))
}

// The dice for the next pull. Each pull of a season has a stream of its own.
fn Season.dice(self) -> random.Rng {
  claim identical(result, random.stream(@seed, @pulls_made()))

  random.stream(@seed, @accounts().sum(account => account.pulls))
}

fn Season.next_rolls(self) -> List<u8> {
  claim result.size == @rescue.procession.vehicles.size
  claim pull.is_thrown(@rescue.procession.vehicles, @dice(), result)

  var dice = @dice()
  pull.throw_dice(@rescue.procession, edit dice)
}

pub fn Season.allows(self, move: Move) -> Bool {
  claim result == @is_legal(move)

  vehicles = @rescue.procession.vehicles
  match move {
    :send(placement) => @placements(placement.kind).has(placement)
    :recall(at) => @stage == :working and at < vehicles.size and vehicles[at].is_parked()
    :move_line(machine, towed) => @other_hooks(machine).has(towed)
    :pull => @stage == :working and vehicles.any(vehicle => vehicle.is_parked())
    :abandon | :abandon_for_scrap => @stage == :working
    :visit_dealer => @stage is :cleared | :abandoned and not @is_last_job()
    :buy(purchase) => @stage == :at_dealer and @yard.lacks(purchase)
    :take_back(purchase) => @refund(purchase) is not none
    :start_job => @stage == :at_dealer
    :move_on => @stage is :cleared | :abandoned
  }
}

// Returns false if the rules refuse the move.
pub fn Season.play(edit self, move: Move) -> ignorable Bool {
  spec was = old self
  claim result == was.allows(move)
  claim if not was.allows(move) { identical(self, was) }

  // What a move does to the bog, the money, the yard and the books.
  claim if was.allows(move) { has_its_effect_on_the_bog(was, move, self) }
  claim if was.allows(move) { @money() - was.money() == takings(was, move, self) }
  claim if was.allows(move) {
    every kind: Kind {
      (@yard.has_lost(kind), @yard.fitting(kind)) == fate(was, move, kind)
    }
  }

  claim if was.allows(move) { has_its_pulls_booked(was, move, self) }
  claim if was.allows(move) { has_its_purchases_booked(was, move, self) }
  claim keeps_earlier_books(was, self)

  // Only a pull uses up a stream of dice, and no stream comes round again.
  claim @seed == was.seed
  claim @pulls_made() == was.pulls_made() + Int(move == :pull and was.allows(move))

  // These are second checks, on purpose. They name harms, and so would catch a wrong rule above.
  claim no_deal_changes_your_worth(was, self)
  claim scrapping_always_costs(was, move, self)
  claim moving_a_line_is_free(was, move, self)
  claim lost_machines_must_be_bought(was, move, self)

  if not @allows(move) { return false }
  match move {
    :send(placement) => @rescue.place(placement, @yard.fitting(placement.kind))
    :recall(at) => @rescue.recall(at)
    :move_line(machine, towed) => @rescue.move_line(machine, towed)
    :pull => @make_pull()
    :abandon => @abandon(0)
    :abandon_for_scrap => @abandon(@scrap())
    :visit_dealer => @open_next_job(:at_dealer)
    :buy(purchase) => @buy(purchase)
    :take_back(purchase) => @take_back(purchase)
    :start_job => @stage = :working
    :move_on => if @is_last_job() { @stage = :finished } else { @open_next_job(:working) }
  }

  true
}

fn Season.make_pull(edit self) {
  proved require @stage == :working
  claim is_pulled(old self, old @next_rolls(), self)

  before = @rescue.procession
  efforts = pull.resolve(before, @next_rolls())
  @account.spent += @bill()
  @account.pulls += 1
  @rescue.settle(efforts)
  @last_pull = Report { before, efforts, after: @rescue.procession }
  if @rescue.is_truck_out() { @account.fee = @rescue.job.fee }
  if @rescue.present().is_empty() { @stage = :cleared }
}

fn Season.abandon(edit self, scrap: Int) {
  proved require @stage == :working and (scrap == 0 or scrap == @scrap())

  (@account.lost, @account.scrap, @stage) = (@sunk(), scrap, :abandoned)
  @yard.lose(@account.lost)
}

fn Season.buy(edit self, purchase: Purchase) {
  proved require @stage == :at_dealer and @yard.lacks(purchase)

  @account.bought[purchase] = purchase.price()
  @yard.add(purchase)
}

fn Season.take_back(edit self, purchase: Purchase) {
  proved require @stage == :at_dealer and @account.bought.has(purchase)

  spec was = @yard
  if @yard.fitted_to(purchase) is some(fitting) { _ = @account.bought.swap_remove(fitting) }
  _ = @account.bought.swap_remove(purchase)
  prove every kept, _ in @account.bought {
    was.has(kept) and kept != purchase and was.fitted_to(purchase) != kept
  }

  @yard.remove(purchase)
}

fn Season.open_next_job(edit self, stage: Stage) {
  proved require @stage is :cleared | :abandoned and stage is :at_dealer | :working

  self = Season {
    seed: @seed,
    stage,
    rescue: Rescue(jobs.all[@job_number()]),
    yard: @yard,
    earlier_accounts: @accounts(),
  }
}

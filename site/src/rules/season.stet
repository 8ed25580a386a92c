// A whole game: five jobs, the yard that's left, and the money.
import json { Json }
import random
import ./jobs
import ./machines { Kind }
import ./procession { Procession }
import ./pull { Effort }
import ./rescue { Placement, Rescue }

pub type Move = send(Placement) | recall(Size) | pull | abandon | move_on
pub Move is Json

// The books for one job.
pub data Account { pulls: Int = 0, fee: Int = 0, spent: Int = 0, lost: List<Kind> = [] }

pub fn Account.written_off(self) -> Int { @lost.sum(kind => kind.value) }

pub fn Account.profit(self) -> Int { @fee - @spent - @written_off() }

// A pull that has been made, with the procession on each side of it.
pub data Report { before: Procession, efforts: List<Effort>, after: Procession }

// A job ends when the bog has been cleared or abandoned, and the season when you leave the fifth.
pub type Stage = working | cleared | abandoned | finished

pub type Season {
  seed: u32,
  pub readonly stage: Stage = :working,
  pub readonly rescue: Rescue,
  pub readonly account: Account = Account {},
  pub readonly earlier_accounts: List<Account> = [],
  pub readonly last_pull: Report? = none,
}

pub fn Season.new(seed: u32) -> Season { Season { seed, rescue: Rescue(jobs.all[0]) } }

// The same seed and moves always give the same season, so they're all that has to be saved.
pub fn replay(seed: u32, moves: [Move]) -> Season {
  var season = Season(seed)
  for move in moves { season.play(move) }
  season
}

pub fn Season.job_number(self) -> Int { @earlier_accounts.size + 1 }

pub fn Season.is_last_job(self) -> Bool { @job_number() == jobs.all.size }

pub fn Season.accounts(self) -> List<Account> { (copy @earlier_accounts) + [copy @account] }

pub fn Season.profit(self) -> Int { @accounts().sum(account => account.profit()) }

pub type Whereabouts = available | parked | stuck | lost

pub fn Season.whereabouts(self, kind: Kind) -> Whereabouts {
  if kind.is_hired() { return :available }
  if @accounts().any(account => account.lost.has(kind)) { return :lost }
  vehicle = @rescue.present().first_where(it => it.kind == kind) else return :available
  if vehicle.is_stuck() { :stuck } else { :parked }
}

// What the next pull will cost. Machines that have sunk aren't charged for.
pub fn Season.bill(self) -> Int {
  parked = @rescue.present().filter(vehicle => vehicle.is_parked())
  parked.sum(vehicle => vehicle.kind.price(@account.pulls))
}

// The machines that would be lost if you walked away now.
pub fn Season.sunk(self) -> List<Kind> {
  stuck = @rescue.present().filter(vehicle => vehicle.is_stuck() and vehicle.kind != :truck)
  stuck.map(vehicle => vehicle.kind)
}

pub fn Season.placements(self, kind: Kind) -> List<Placement> {
  if @stage == :working and @whereabouts(kind) == :available {
    @rescue.placements(kind)
  } else {
    []
  }
}

pub fn Season.allows(self, move: Move) -> Bool {
  vehicles = @rescue.procession.vehicles
  match move {
    :send(placement) => @placements(placement.kind).has(placement)
    :recall(at) => @stage == :working and at < vehicles.size and vehicles[at].is_parked()
    :pull => @stage == :working and vehicles.any(vehicle => vehicle.is_parked())
    :abandon => @stage == :working
    :move_on => @stage is :cleared | :abandoned
  }
}

pub fn Season.play(edit self, move: Move) {
  claim if not old @allows(move) { identical(self, old self) }

  if not @allows(move) { return }
  match move {
    :send(placement) => @rescue.place(placement)
    :recall(at) => @rescue.recall(at)
    :pull => @make_pull()
    :abandon => (@account.lost, @stage) = (@sunk(), :abandoned)
    :move_on => @move_on()
  }
}

fn Season.make_pull(edit self) {
  var dice = random.stream(@seed, @accounts().sum(account => account.pulls))
  before = @rescue.procession
  efforts = pull.resolve(before, pull.throw_dice(before, edit dice))
  @account.spent += @bill()
  @account.pulls += 1
  @rescue.settle(efforts)
  @last_pull = Report { before, efforts, after: @rescue.procession }
  if @rescue.is_truck_out() { @account.fee = @rescue.job.fee }
  if @rescue.present().is_empty() { @stage = :cleared }
}

fn Season.move_on(edit self) {
  if @is_last_job() {
    @stage = :finished
  } else {
    self = Season {
      seed: @seed,
      rescue: Rescue(jobs.all[@job_number()]),
      earlier_accounts: @accounts(),
    }
  }
}

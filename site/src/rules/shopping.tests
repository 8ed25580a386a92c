// Whole seasons with the dealer, beside a plain model of the money and the yard.
import json
import ./dealer { Purchase }
import ./exact_odds { expect_exact_odds }
import ./machines { Fitting, Kind }
import ./players { careless_season, spendthrift_season }
import ./season { Move, Season }

// Lists, unlike the real yard, would let a machine or a fitting be doubled.
data Model {
  owned: List<Kind> = machines.fleet,
  fitted: List<(Kind, Fitting)> = [],
  receipts: List<(Purchase, Int)> = [],
  profit: Int = 0,
}

fn Model.buy(edit self, purchase: Purchase) -> Bool {
  var price = 0
  match purchase {
    :replacement(kind) => {
      if not machines.fleet.has(kind) or @owned.has(kind) { return false }
      @owned.push(kind)
      price = kind.value / 2
    }
    :fitting(kind, fitting) => {
      if not @owned.has(kind) or @fitted.any(it => it.0 == kind) { return false }
      if (kind, fitting) is (:quad, :wide_tracks) | (:winch, :cable_drum) { return false }
      @fitted.push((kind, fitting))
      price = kind.value * 2 / 5
    }
  }

  @profit -= price
  @receipts.push((purchase, price))
  true
}

fn Model.take_back(edit self, purchase: Purchase) -> Bool {
  at = @receipts.find_where(it => it.0 == purchase) else return false
  @profit += @receipts.remove(at).1
  match purchase {
    :replacement(kind) => {
      @owned.retain(other => other != kind)
      for fitting in Fitting.all { _ = @take_back(:fitting(kind, fitting)) }
    }
    :fitting(kind, _) => @fitted.retain(it => it.0 != kind)
  }

  true
}

fn Model.abandon(edit self, played: Season) {
  for vehicle in played.rescue.procession.vehicles[1..] {
    :stuck(need) = vehicle.state else continue
    value = vehicle.kind.value
    @profit += max(0, value - need * value / 10) - value
    @owned.retain(kind => kind != vehicle.kind)
    @fitted.retain(it => it.0 != vehicle.kind)
  }
}

fn Model.fitting(self, kind: Kind) -> Fitting? {
  @fitted.first_where(it => it.0 == kind).map(it => it.1)
}

test "a spendthrift's money and machines are the model's after every move" (seed: u32) {
  set_time_limit(120s)
  var played = Season(seed), model = Model {}
  for move in spendthrift_season(seed) {
    before = copy played
    is_made = played.play(move)
    match move {
      :buy(purchase) => expect is_made == model.buy(purchase)
      :take_back(purchase) => {
        expect is_made == model.take_back(purchase)
        expect played.profit() - before.profit() == (before.refund(purchase) else 0)
      }
      :start_job => model.receipts.clear()
      :abandon_for_scrap => model.abandon(before)
      :pull => model.profit += played.account.fee - before.account.fee - before.bill()
      :send(placement) =>
        expect played.rescue.procession.vehicles.last()?.fitting == model.fitting(placement.kind)
      else => {}
    }

    expect played.profit() == model.profit
    for kind in machines.fleet {
      expect model.owned.count(it => it == kind) == Int(played.whereabouts(kind) != :lost)
      expect played.yard.fitting(kind) == model.fitting(kind)
    }
  }
}

test "a spendthrift is offered the true odds of each placement that it makes" (seed: u32) {
  set_time_limit(120s)
  var played = Season(seed)
  for move in spendthrift_season(seed) {
    offered = if move is :send(placement) { some(played.outlook(placement)) } else { none }
    played.play(move)
    if offered is some(outlook) {
      expect_exact_odds(outlook.odds, played.rescue.procession.vehicles, outlook.about)
    }
  }
}

test "with nothing bought, a seed gives the rolls that it gave before the dealer" (seed: u32) {
  set_time_limit(120s)
  var plain = Season(seed), dealt = Season(seed)
  for move in careless_season(seed) {
    engine = Purchase.fitting(:bulldozer, :big_engine)
    instead: List<Move> = match move {
      :abandon => [:abandon_for_scrap]
      :move_on if not plain.is_last_job() => [
        :visit_dealer,
        :buy(engine),
        :take_back(engine),
        :start_job,
      ]
      else => [move]
    }

    plain.play(move)
    for step in instead { dealt.play(step) }
    expect dealt.last_pull == plain.last_pull and dealt.rescue.procession == plain.rescue.procession
    expect dealt.profit() == plain.profit() + dealt.accounts().sum(account => account.scrap)
  }
}

// If this fails, then a price or a fitting has changed, and seasons that are under way will too.
test "seasons with the dealer are read back as they were saved, and end as they always have" {
  var profits = List<Int>()
  for seed in u32(1)..=5 {
    moves = spendthrift_season(seed)
    expect json.decode<List<Move>>(json.encode(moves)) == moves
    profits.push(season.replay(seed, moves).season.profit())
  }

  expect profits == [-12715, -18720, -95015, -29715, -24985]
}

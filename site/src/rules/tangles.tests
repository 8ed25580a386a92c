// Processions for other tests to try.
import random
import ./ground { Spot }
import ./machines { Fitting, Kind }
import ./procession { Procession }
import ./pull

pub fn spot(column: u8) -> Spot { Spot { column, row: 2 } }

// The truck is 8 deep. A pickup, 2 deep, is hooked to it, a quad, 1 deep, is hooked to the pickup,
// and a tractor is ready to pull the quad on a long line.
pub fn chain() -> Procession {
  var procession = Procession(spot(0), 6)
  procession.hook(:pickup, spot(1), false, 0)
  procession.settle([false, true], 1)
  procession.hook(:quad, spot(2), false, 1)
  procession.settle([false, true, true], 1)
  procession.hook(:tractor, spot(4), true, 2)
  procession
}

// The same vehicles, but the quad now tows the truck, the pickup tows the quad, which arrived after
// it, and the tractor is ready to pull the pickup.
pub fn reversed_chain() -> Procession {
  var procession = chain()
  procession.recall(3)
  procession.move_line(2, 0)
  procession.move_line(1, 2)
  procession.hook(:tractor, spot(3), true, 1)
  procession
}

pub type Step =
  | hook(kind: Kind, column: u8, is_firm: Bool, choice: u8, fitting: Fitting?)
  | pull(seed: u8)
  | move_line(choice: u8)

// Makes one of the moves of a line that wouldn't close a loop, if there are any.
pub fn move_a_line(edit procession: Procession, choice: u8) {
  stuck = procession.positions().filter(at => procession.vehicles[at].is_stuck())
  moves = stuck
    .flat_map(machine => stuck.map(towed => (machine, towed)))
    .filter(((machine, towed)) => machine > 0 and not procession.leads_to(towed, machine))
  if moves.is_empty() { return }
  (machine, towed) = moves[Int(choice) % moves.size]
  procession.move_line(machine, towed)
}

// Hooks up to `most` machines, moves their lines and pulls with real dice, which makes chains,
// forks and strays.
pub fn tangle(steps: [Step], most: Int) -> Procession {
  var procession = Procession(spot(0), 9)
  for step in steps {
    match step {
      :hook(kind, column, is_firm, choice, fitting) => {
        stuck = procession.positions().filter(at => procession.vehicles[at].is_stuck())
        if kind == :truck or stuck.is_empty() or procession.vehicles.size > most { continue }
        towed = stuck.reversed()[Int(choice) % stuck.size]
        procession.hook(kind, spot(column % 3), is_firm, towed, fitting: fitting)
      }
      :pull(seed) => {
        var dice = random.new(seed)
        efforts = pull.resolve(procession, pull.throw_dice(procession, edit dice))
        procession.settle(efforts.map(effort => effort.is_free), 1)
      }
      :move_line(choice) => move_a_line(edit procession, choice)
    }
  }

  procession
}

pub data Link { kind: u8, is_long: Bool, choice: u8, sinks: Bool, fitting: Fitting? = none }

// Hooks a machine for each link. Unlike a tangle, it never gets anything out, so it grows long.
pub fn pile_up(depth: u8, links: [Link]) -> Procession {
  kinds = machines.fleet + machines.for_hire
  var procession = Procession(spot(0), Int(depth % 40) + 1)
  for link in links {
    stuck = procession.positions().filter(at => procession.vehicles[at].is_stuck()).reversed()
    towed = stuck[Int(link.choice) % stuck.size]
    column = procession.vehicles[towed].spot.column + if link.is_long { 2 } else { 1 }
    procession.hook(
      kinds[Int(link.kind) % kinds.size],
      spot(column),
      false,
      towed,
      fitting: link.fitting,
    )
    if link.sinks {
      procession.settle(procession.positions().map(at => at > towed / 2), 1)
    }
  }

  procession
}

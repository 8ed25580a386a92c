// Processions for other tests to try.
import ./ground { Spot }
import ./procession { Procession }

pub fn spot(column: u8) -> Spot { Spot { column, row: 2 } }

// The truck is 8 deep. A pickup, 2 deep, is hooked to it, a quad, 1 deep, is hooked to the pickup,
// and a tractor is ready to pull the quad on a long line.
pub fn chain() -> Procession {
  var procession = Procession(spot(0), 6)
  procession.hook(:pickup, spot(1), false, 0)
  procession.settle([false, true], 1)
  procession.hook(:quad, spot(2), false, 1)
  procession.settle([false, true, true], 1)
  procession.hook(:tractor, spot(4), true, 2)
  procession
}

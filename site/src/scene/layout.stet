// Where things go in the picture of the bog.
import ../rules/ground { Spot }

pub const width = 1060
pub const height = 610

pub data Point { x: Int, y: Int }

pub fn center(spot: Spot) -> Point {
  Point { x: 80 + 60 * spot.half_columns(), y: 190 + 84 * Int(spot.row) }
}

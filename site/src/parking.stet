// The steps of sending a machine: pick it, pick its ground, and pick what to hook it to.
import ./rules/machines { Kind }

pub var picked: Kind? = none

// Picking the same machine again puts it back.
pub fn pick(kind: Kind) {
  @picked = if @picked == kind { none } else { kind }
}

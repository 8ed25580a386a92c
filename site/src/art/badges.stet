// The sign of a fitting, which is the same at the dealer's, in the yard and in the bog.
import icons { Icon }
import ../rules/machines { Fitting }

fn drawing(fitting: Fitting) -> icons.Drawing {
  match fitting {
    :big_engine => icons.zap
    :wide_tracks => icons.equal
    :cable_drum => icons.disc_2
    :towing_eye => icons.anchor
  }
}

pub view Badge(fitting: Fitting) {
  <span class="gear {fitting.name}" data-fitting={fitting.name}>
    <Icon name={drawing(fitting)}/>
  </span>
}

// How the page names things.
import ./rules/machines { Kind }

pub table title(kind: Kind) -> Str {
  :truck           => "Truck"
  :quad            => "Quad"
  :pickup          => "Pickup"
  :winch           => "Winch"
  :tractor         => "Tractor"
  :digger          => "Digger"
  :bulldozer       => "Bulldozer"
  :hired_tractor   => "Hired tractor"
  :hired_bulldozer => "Hired bulldozer"
  :hired_tank      => "Hired tank"
}

pub fn name(kind: Kind) -> Text { title(kind).lower_ascii() }

pub fn money(pounds: Int) -> Text {
  sign = if pounds < 0 { "−" } else { "" }
  "{sign}£{pounds.abs().with_commas()}"
}

expect money(0) == "£0" and money(-1250) == "−£1,250"

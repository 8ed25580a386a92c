// The five jobs of a season. In a plan, # is firm, . is soft, ~ is water and ^ is trees.
import ./ground { Spot, Terrain }
import ./procession { Depth }

pub type Weather = morning | noon | mist | rain | dusk

pub data Job {
  title: Text,
  story: Text,
  weather: Weather,
  fee: Int,  // This is paid when the truck comes out.
  truck: Spot,
  depth: Depth,
  eyes: Size,           // How many lines the truck can take.
  settling: Depth = 1,  // How much deeper a vehicle goes with each pull that doesn't free it.
  terrain: Terrain,
}

pub const all: List<Job> = [
  Job {
    title: "The Shortcut",
    story: "The satnav said it was a road. There are six tons of turnips on board.",
    weather: :morning,
    fee: 800,
    truck: Spot { column: 2, row: 2 },
    depth: 12,
    eyes: 2,
    terrain: Terrain("""
      ^ ~ ~ # . . # ^
       ~ ~ . . . . . #
      ~ ~ . . # . # #
       ~ ~ . . . ~ . #
      ~ ~ ~ . . # . .
      """),
  },
  Job {
    title: "Heron's Causeway",
    story: "A grand piano, a narrow track, and only one place to put a hook.",
    weather: :noon,
    fee: 1200,
    truck: Spot { column: 1, row: 2 },
    depth: 9,
    eyes: 1,
    terrain: Terrain("""
      ~ ~ ~ ~ ~ ^ ~ ^
       ~ ~ ~ . . ~ . #
      ~ . . . ~ . . #
       ~ ~ # ~ # . ~ .
      ~ ~ ~ ~ ~ ~ ~ .
      """),
  },
  Job {
    title: "The Wedding Cake",
    story: "Eleven tiers, due at three o'clock. Nobody saw the pond for the mist.",
    weather: :mist,
    fee: 1500,
    truck: Spot { column: 4, row: 2 },
    depth: 18,
    eyes: 3,
    terrain: Terrain("""
      ^ # . . ~ ~ . ^
       # . . . ~ . . #
      . ~ # ~ . . . .
       . . . . ~ ~ . #
      ~ # . # ~ ~ ~ .
      """),
  },
  Job {
    title: "Festival Field",
    story: "Forty portable toilets, none of them empty. In this rain, things settle twice as fast.",
    weather: :rain,
    fee: 2000,
    truck: Spot { column: 6, row: 2 },
    depth: 14,
    eyes: 2,
    settling: 2,
    terrain: Terrain("""
      ^ ^ . . . ~ ~ ^
       # . . ~ . . ~ ~
      # . # . . . . ~
       . . . . # . ~ ~
      # . ~ ~ . . ~ ~
      """),
  },
  Job {
    title: "Old Bottomless",
    story: "The cargo is a statue of the engineer who promised to drain this place.",
    weather: :dusk,
    fee: 3000,
    truck: Spot { column: 1, row: 2 },
    depth: 21,
    eyes: 2,
    terrain: Terrain("""
      ~ ~ . . . ~ . ^
       ~ . . ~ . . # .
      ~ . ~ # ~ ~ . #
       ~ . . ~ . . . .
      ~ ~ . . . # ~ ~
      """),
  },
]

// The coasts that come with the page.
import ../rules/cliff { Cliff }
import ../rules/coast { Coast }
import ../rules/letters { PerLetter }
import ../rules/sea { Sea, Swell, Tide }

pub table Preset | label: Str {
  gannet_head    | "Gannet Head"
  giants_stairs  | "Giant's Stairs"
  cathedral      | "The Cathedral"
  three_sisters  | "Three Sisters"
  bare           | "Bare cliff"
}

const gannet_head: Str = embed "gannet-head.txt"
const giants_stairs: Str = embed "giants-stairs.txt"
const cathedral: Str = embed "cathedral.txt"
const three_sisters: Str = embed "three-sisters.txt"

pub fn Preset.coast(self) -> Coast {
  match self {
    :gannet_head => Coast {
      cliff: Cliff.drawn(gannet_head),
      sea: Sea {
        swells: [
          Swell { height: 130, period: 70 },
          Swell { height: 70, period: 43 },
          Swell { height: 30, period: 26 },
        ],
        tide: Tide { low: 300, high: 850, period: 120 },
      },
      tuning: :fair,
    }
    :giants_stairs => Coast {
      cliff: Cliff.drawn(giants_stairs),
      sea: Sea {
        swells: [Swell { height: 200, period: 60 }, Swell { height: 120, period: 40 }],
        tide: Tide { low: 500, high: 750, period: 90 },
      },
      tuning: :dusk,
    }
    :cathedral => Coast {
      cliff: Cliff.drawn(cathedral),
      sea: Sea {
        swells: [Swell { height: 170, period: 130 }, Swell { height: 80, period: 80 }],
        tide: Tide { low: 400, high: 900, period: 180 },
      },
      tuning: :fog,
    }
    // The long swell goes round the sisters, a third of its turn apart. Two have a ripple too.
    :three_sisters => Coast {
      cliff: Cliff.drawn(three_sisters),
      sea: Sea {
        swells: [
          Swell { height: 160, period: 72 },
          Swell { height: 30, period: 24, ticks: PerLetter { a: true, b: false, c: false } },
          Swell { height: 40, period: 36, ticks: PerLetter { a: false, b: true, c: false } },
        ],
        tide: Tide { low: 500, high: 800, period: 120 },
        lateness: PerLetter { a: 0, b: 24, c: 48 },
      },
      tuning: :fair,
    }
    :bare => Coast {
      cliff: Cliff(),
      sea: Sea {
        swells: [Swell { height: 120, period: 60 }, Swell { height: 60, period: 37 }],
        tide: Tide { low: 450, high: 700, period: 120 },
      },
      tuning: :fair,
    }
  }
}

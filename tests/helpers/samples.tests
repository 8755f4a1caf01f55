// A dictionary for the tests that need no special one.

import tagwire { Dictionary, Group, Raw }

pub const raws = [Raw { count: 95, value: 96 }, Raw { count: 354, value: 999_999 }]

// Bids and asks share their members. Each has parties, which have notes, which are raw.
pub const groups = [
  Group { count: 100, members: [270, 271, 453] },
  Group { count: 200, members: [270, 271, 453, 272] },
  Group { count: 453, members: [448, 452, 802] },
  Group { count: 802, members: [354] },
]

pub fn dictionary() -> Dictionary {
  Dictionary(groups, raws, separator: '|') catch _ { never }
}

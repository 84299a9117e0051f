// The rigging, which is everything that decides the fabric's shape.
import json { Json }
import ./lawn { Point, Spot }

pub const fewest_ties = 3
pub const most_ties = 16
pub const most_poles = 12

pub const highest_tie = 400
pub const shortest_pole = 150
pub const tallest_pole = 600

pub type TieHeight = Int where 0 <= it <= highest_tie
pub type PoleHeight = Int where shortest_pole <= it <= tallest_pole

// A tie-down holds the hem at a height above the grass. At 0 it's staked to the ground,
// and otherwise it's on top of an edge pole.
pub data Tie { spot: Spot, height: TieHeight }

// A pole stands under the fabric. It can push the fabric up, but can't hold it down.
pub data Pole { spot: Spot, height: PoleHeight }

// `sag` is the wet fabric's weight over its tension, per meter. A strip that's L meters long dips
// by sag × L² / 8 in its middle.
pub table Tension | label: Str   | sag: F64 {
  tight           | "Drum tight" | 0.02
  firm            | "Firm"       | 0.05
  slack           | "Slack"      | 0.09
}

// The tie-downs are in order round the hem, in either direction.
pub data Rig { ties: List<Tie>, poles: List<Pole> = [], tension: Tension = :firm }
  where fewest_ties <= ties.size <= most_ties and poles.size <= most_poles

pub Tie is Json
pub Pole is Json
pub Tension is Json
pub Rig is Json

pub fn tie_letter(index: Size) -> Text { "ABCDEFGHIJKLMNOP"[index..index + 1] }

// The index of the next tie-down round the hem.
pub fn Rig.tie_after(self, index: Size) -> Size { (index + 1) % @ties.size }

pub fn Rig.tie_before(self, index: Size) -> Size {
  if index == 0 { @ties.size - 1 } else { index - 1 }
}

pub fn Rig.middle(self) -> Point { lawn.average(@ties.map(tie => tie.spot.point())) }

pub fn Rig.with_added(self, pole: Pole) -> Rig { Rig { ..self, poles: @poles + [pole] } }

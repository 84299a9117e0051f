// How the page words its measurements and findings.
import ./rules/fates { Fate, Outlet }
import ./rules/hem { Tangle }
import ./rules/lawn
import ./rules/rig { Rig, tie_letter }

pub fn meters(cm: Int) -> Text { "{(F64(cm) / 100.0).to_fixed(2)} m" }

// The shape is only approximate, so this is rounded down to 10 cm. A millimeter is allowed for the
// relaxation's own error.
pub fn headroom(cm: F64) -> Text { "{(((cm + 0.1) / 10.0).floor() / 10.0).to_fixed(1)} m" }

pub fn area(cells: Int) -> Text { "{lawn.square_meters(cells).to_fixed(1)} m²" }

pub fn liters(amount: F64) -> Text {
  if amount < 1.0 { "under 1 L" } else { "{amount.round().to_int_clamped().with_commas()} L" }
}

pub fn depth(cm: F64) -> Text {
  if cm < 1.0 { "under 1 cm" } else { "{cm.to_fixed(0)} cm" }
}

pub fn outlet(place: Outlet, rig: Rig) -> Text {
  match place {
    :tie(index) => "tie-down {tie_letter(index)}"
    :span(index) => "edge {tie_letter(index)}–{tie_letter(rig.tie_after(index))}"
  }
}

pub fn fate(of: Fate, rig: Rig) -> Text {
  match of {
    :outlet(place) => "Off {outlet(place, rig)}"
    :puddle(index) => "Into puddle {index + 1}"
  }
}

pub fn tangle(problem: Tangle) -> Text {
  match problem {
    :ties_too_close(first, second) =>
      "Tie-downs {tie_letter(first)} and {tie_letter(second)} are less than a meter apart."
    :edge_crosses_itself => "The fabric's edge crosses itself. Drag the tie-downs apart."
    :no_room_inside => "There's no room for fabric inside the edge. Drag the tie-downs apart."
  }
}

// Joins them as in "a, b and c".
pub fn list(items: [Text]) -> Text {
  if items.size < 2 { return items.join("") }
  "{items[..items.size - 1].join(", ")} and {items[items.size - 1]}"
}

expect headroom(199.0) == "1.9 m" and headroom(199.99) == "2.0 m"
expect liters(0.4) == "under 1 L" and liters(2470.2) == "2,470 L"
expect list(["a"]) == "a" and list(["a", "b", "c"]) == "a, b and c"

// Ready-made plans to start from.
import ./furniture { Kind, Table }
import ./lawn { Slope, Spot }
import ./plan { Plan }
import ./rig { Pole, Rig, Tie }

pub table Layout | label: Str {
  garden         | "Garden wedding"
  peaks          | "Three peaks"
  terrace        | "Round the terrace"
  sail           | "Drinks sail"
}

pub fn Layout.plan(self) -> Plan {
  match self {
    :garden => garden()
    :peaks => peaks()
    :terrace => terrace()
    :sail => sail()
  }
}

pub fn is_ready_made(plan: Plan) -> Bool { Layout.all.any(layout => layout.plan() == plan) }

// The first screen shows this one, so it has a puddle and a wet buffet to put right.
fn garden() -> Plan {
  ties = [
    tie(250, 225, 120), tie(1100, 150, 280), tie(1950, 225, 220), tie(2000, 750, 260),
    tie(1925, 1300, 200), tie(1125, 1350, 260), tie(275, 1275, 100), tie(200, 750, 240),
  ]
  tables = [
    place("Buffet", :buffet, 575, 1150), place("Bar", :bar, 1275, 375),
    place("Table 1", :dining, 500, 725), place("Table 2", :dining, 900, 525),
    place("Table 3", :dining, 925, 1025), place("Cake", :cake, 1575, 775),
  ]
  Plan { title: Layout.garden.label, rig: Rig { ties, poles: [pole(775, 775, 460)] }, tables }
}

fn peaks() -> Plan {
  ties = [
    tie(125, 250, 60), tie(775, 200, 260), tie(1425, 200, 150), tie(2075, 250, 260),
    tie(2075, 1250, 60), tie(1425, 1300, 260), tie(775, 1300, 150), tie(125, 1250, 260),
  ]
  poles = [pole(575, 750, 400), pole(1100, 750, 475), pole(1625, 750, 400)]
  tables = [
    place("Buffet", :buffet, 1100, 475), place("Table 1", :dining, 825, 850),
    place("Table 2", :dining, 1375, 900), place("Cake", :cake, 1725, 525),
  ]
  Plan { title: Layout.peaks.label, rig: Rig { ties, poles }, tables }
}

fn terrace() -> Plan {
  ties = [
    tie(200, 125, 100), tie(1125, 100, 260), tie(2050, 125, 220), tie(2050, 850, 100),
    tie(1050, 825, 280), tie(1050, 1400, 220), tie(200, 1400, 100), tie(150, 750, 260),
  ]
  poles = [pole(650, 500, 420), pole(1500, 475, 380), pole(600, 1025, 360)]
  tables = [
    place("Buffet", :buffet, 1075, 475), place("Table 1", :dining, 625, 750),
    place("Cake", :cake, 1700, 450),
  ]
  Plan {
    title: Layout.terrace.label,
    rig: Rig { ties, poles },
    tables,
    slope: Slope { to_front: 3 },
  }
}

fn sail() -> Plan {
  ties = [tie(550, 250, 400), tie(1650, 300, 120), tie(1700, 1250, 400), tie(500, 1200, 120)]
  tables = [place("Bar", :bar, 1000, 625), place("Cake", :cake, 1275, 900)]
  Plan { title: Layout.sail.label, rig: Rig { ties, tension: :tight }, tables }
}

fn tie(x: Int, y: Int, height: Int) -> Tie { Tie { spot: Spot { x, y }, height } }

fn pole(x: Int, y: Int, height: Int) -> Pole { Pole { spot: Spot { x, y }, height } }

fn place(name: Str, kind: Kind, x: Int, y: Int) -> Table {
  Table { name, kind, spot: Spot { x, y } }
}

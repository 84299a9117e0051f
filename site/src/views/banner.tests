import test_tabs { BrowserTab, css }
import ../rules/lawn { Spot }
import ../rules/layouts { Layout }
import ../rules/plan { Plan }
import ../steps { open_with }

with test_tabs

fn is_green(tab: BrowserTab) -> Bool { tab.count(css(".banner.good")) == 1 }

fn moved(take plan: Plan, name: Str, x: Int, y: Int) -> Plan {
  index = plan.tables.find_where(table => table.name == name) else panic("there's no such table")
  plan.tables[index].spot = Spot { x, y }
  plan
}

fn peaks_with_cake_at(x: Int, y: Int) -> Plan { moved(Layout.peaks.plan(), "Cake", x, y) }

test "the banner isn't green with the cake under 1.2 m of headroom, or a pole through the buffet" {
  plan = each(peaks_with_cake_at(325, 425), moved(Layout.peaks.plan(), "Buffet", 1100, 750))
  expect not is_green(open_with(plan))
}

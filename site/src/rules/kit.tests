import json

fn typed(cm: Int) -> Text { "{cm / 100}.{(cm % 100).zero_pad(2)}" }

test "a height is taken just if it's 0.05 to 6.00 m, in steps of 5 cm" {
  taken = List.filled_by(700, cm => cm).filter_map(cm => {
    some(read_row(typed(cm), typed(cm), "1").longest) catch _ { none }
  })

  expect taken == List.filled_by(120, i => 5 + 5 * i)
}

test "a side is taken just if it's 3 to 30 m, in steps of 50 cm" {
  taken = List.filled_by(3200, cm => cm).filter_map(cm => {
    some(read_sheet(typed(cm), "3").longer) catch _ { none }
  })

  expect taken == List.filled_by(55, i => 300 + 50 * i)
}

test "a sheet's sides can be given in either order" {
  expect read_sheet("5", "10.5") == Sheet { longer: 1050, shorter: 500 }
  expect read_sheet(" 10,5 ", "5.000") == Sheet { longer: 1050, shorter: 500 }
}

test "what isn't a length is refused in any field, and is never rounded" {
  entry = each("", " ", "tall", "-4", "4.001", "4 4", "NaN", "99999999999999999999")
  expect read_sheet(entry, "5") fails Refusal.bad_side
  expect read_sheet("5", entry) fails Refusal.bad_side
  expect read_row(entry, "6", "1") fails Refusal.bad_height
  expect read_row("1", entry, "1") fails Refusal.bad_height
}

test "a row needs its heights in order, and a count from 1 to 30" {
  expect read_row("1", "4", " 30") == PoleRow { shortest: 100, longest: 400, count: 30 }
  expect read_row("2.05", "2", "1") fails Refusal.heights_backwards
  expect read_row("1", "4", each("0", "31", "-1", "1.5", "")) fails Refusal.bad_count
}

test "a kit takes ten rows and no more" {
  var kit = Kit {}
  for _ in 0..10 { kit.add_row(read_row("1", "4", "2")) }

  expect kit.add_row(read_row("1", "4", "2")) fails Refusal.too_many_rows
  expect kit.rows.size == 10
}

test "a kit reads back as it was saved, unless it breaks a limit" {
  kit = Kit { sheet: read_sheet("20", "10"), rows: [read_row("1", "4", "2")] }
  expect json.try_decode<Kit>(json.encode(kit)) == kit
  (good, bad) = each(("2000", "500"), ("2000", "2010"), ("400", "50"), ("400", "403"))
  expect json.try_decode<Kit>(json.encode(kit).replace(good, bad)) is none
}

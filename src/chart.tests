import random
import ./builder
import ./eight
import ./grade { Label }
import ./maps

// Each side is as often near its least as far above it, so many of these are long and thin.
fn any_sheet(edit rng: random.Rng) -> Chart {
  Chart {
    columns: maps.smallest.columns + rng.below([4, 40, 400][rng.below(3)]),
    rows: maps.smallest.rows + rng.below([4, 20, 200][rng.below(3)]),
  }
}

test "in any window, no route is drawn through another place's mark" (label: Label, seed: u64) {
  var rng = random.new(seed)
  for area in [builder.build(label).area, eight.any_one(edit rng).area] {
    for _ in 0..20 { maps.expect_no_mark_crossed(area, any_sheet(edit rng)) }
  }
}

test "a stretched bow is still drawn as a line, and not as scattered dots" (seed: u64) {
  var rng = random.new(seed)
  (area, sheet) = (eight.any_one(edit rng).area, any_sheet(edit rng))
  for route in area.routes {
    points = sheet.track(area, route)
    for step in 1..points.size {
      (from, to) = (points[step - 1], points[step])
      expect (to.x - from.x).abs() < 3.0 and (to.y - from.y).abs() < 3.0
    }
  }
}

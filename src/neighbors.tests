import ./branch
import ./survey { chart_without_frames }

fn pair_count(text: Str) -> Int {
  tables = branch.parse(text).tables
  chart = chart_without_frames(tables, max_retries: 100) catch _ { return -1 }
  count = tables.inventory.switch_count
  mutual_pairs(Skeleton.new(chart.map, tables), Matrix.new(count, count)).size
}

const row = "table core 1 r\ntable core 2 a\ntable edge 1 r\ntable edge 2 a\n"

test "two devices at the ends of a row aren't enough, and a third in another direction is" {
  expect pair_count(row) == 0
  expect pair_count("{row}table core 2 b\ntable edge 2 b") == 0
  expect pair_count("{row}table core 2 b\ntable edge 3 b") == 1
  expect pair_count("{row}table core 3 b\ntable edge 1 b") == 1
  expect pair_count("{row}table core 2 b\ntable edge 1 b\ntable edge 1 core") == 1
}

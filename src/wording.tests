import ./grid { Grid }
import ./pattern { Pattern }

fn described(spans: [(Int, Int)]) -> Text {
  names: List<Text> = ["2d_V10_p1_n20", "2d_V20_p2_n25", "2d_V30_p3_n30", "2d_V40.0_p3_n30"]
  grid = Grid.of(Pattern.parse(`{dimensions}d_V{voltage}_p{pulse}_n{nozzle}`), names, [], 100)
  describe(grid.axes, ([(0, 0)] + spans).map(((first, last)) => Span { first, last }))
}

test "each kind of span has its words, and a setting with one value isn't mentioned" {
  expect described([(2, 3), (0, 2), (0, 0)])
    == "high voltage (30 and up) with the lowest nozzle (20), at every pulse"
  expect described([(1, 2), (1, 1), (0, 1)])
    == "voltage from 20 to 30 with pulse = 2 and low nozzle (up to 25)"
  expect described([(3, 3), (0, 2), (0, 2)])
    == "the highest voltage (40), at every pulse and nozzle"
  expect described([(0, 3), (0, 2), (0, 2)]) == "the whole sweep"
}

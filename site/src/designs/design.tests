import ./shapes { path }

fn areas(sketch: Sketch) -> List<(Glass, F64)> {
  Design.of(sketch).picture
    .map(patch => (patch.glass, patch.shape.area()))
    .sorted_by(it => Int(it.0))
}

test "what's hidden, stenciled out or beyond the frame has no border" {
  var sketch = Sketch { title: "Squares", ground: :sky }
  square = path("M 100 100 L 200 100 L 200 200 L 100 200")
  sketch.fill(:gold, path("M -50 120 L 150 120 L 150 160 L -50 160"))
  sketch.fill(:ruby, square)
  sketch.fill(:opal, path("M 180 0 L 300 0 L 300 300 L 180 300"), within: square)
  expect areas(sketch) == [(:sky, 274_000.0), (:gold, 4000.0), (:ruby, 8000.0), (:opal, 2000.0)]
  expect Design.of(sketch).borders.millimeters() == 700
}

test "a speck is painted out" {
  var sketch = Sketch { title: "Speck", ground: :sky }
  sketch.fill(:ruby, path("M 100 100 L 110 100 L 110 110 L 100 110"))
  expect areas(sketch) == [(:sky, 288_000.0)]
}

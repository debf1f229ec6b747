import ../testing/samples { at }

fn areas(mesh: Mesh) -> List<F64> { mesh.triangles.map(triangle => triangle.area()) }

test "a point inside a triangle breaks it in three" {
  var mesh = Mesh()
  mesh.split(0, at(400, 100))
  expect areas(mesh) == [144000.0, 24000.0, 24000.0, 96000.0]
}

test "a point on the frame breaks a triangle in two" {
  var mesh = Mesh()
  mesh.split(0, at(100, 0))
  expect areas(mesh) == [144000.0, 114000.0, 30000.0]
}

test "a flip swaps a shared side for the other diagonal" {
  var mesh = Mesh()
  diagonal = Side { from: at(480, 600), to: at(0, 0) }
  expect mesh.flip(diagonal, 0, 1) == Side { from: at(0, 600), to: at(480, 0) }
  expect mesh.flip(diagonal, 0, 1) is none
}

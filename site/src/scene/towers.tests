test "a tower is above water for the whole of its fall, and no longer" (tower: Tower) {
  mesh = meshes[Int(tower)]
  for percent in 0..100 {
    expect top_of(mesh.placed(toppled(tower, F64(percent) / 100))) > 0.1
  }

  expect top_of(mesh.placed(toppled(tower, 1))) < 1e-9
}

fn faces_outward(mesh: Mesh, inside: Point) -> Bool {
  mesh.facets.all(facet => normal(facet.corners).dot(facet.corners[0] - inside) > 0)
}

test "every facet of a solid faces outward" {
  expect faces_outward(ball(2, 1), point(0, 0, 0))
  expect faces_outward(ball(5, 1).roughened(0.3), point(0, 0, 0))
  expect faces_outward(block(1, 2, 3, 1), point(0, 1, 0))
  expect faces_outward(rod(point(1, 2, 3), point(-3, 0, 9), 0.1, 1), point(-1, 1, 6))
}

test "a block has the size that was asked for" {
  corners = block(2, 3, 4, 1).facets.flat_map(facet => facet.corners)
  expect corners.all(it => it.x.abs().is_near(1, 1e-9) and it.z.abs().is_near(2, 1e-9))
  expect corners.all(it => it.y == 0 or it.y == 3)
}

test "a sheet faces up" {
  ground = sheet(2, 2, 1, (x, z) => point(F64(x), 0, F64(z)))
  expect faces_outward(ground, point(1, -1, 1))
}

test "a place's moves follow its own axes" {
  facing_east = Place {}.turned(pi / 2)
  expect (facing_east.moved(0, 0, 5).origin - point(5, 0, 0)).length() < 1e-9
  expect (facing_east.tipped(pi / 2).moved(0, 3, 0).origin - point(3, 0, 0)).length() < 1e-9
}

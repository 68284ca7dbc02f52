import ./shapes { mesh_of, rectangle }

test "the weights are the fractions of each source cell that the destination cells cover" {
  source = mesh_of(360, [rectangle(0, 0, 8, 8), [], rectangle(358, 0, 0, 8)])
  destination = mesh_of(360, [rectangle(2, 0, 9, 4), rectangle(359, 0, 2, 8), []])
  expect Weights(source, destination).list() == [
    Weight { source: 0, destination: 0, fraction: 0.375 },
    Weight { source: 0, destination: 1, fraction: 0.25 },
    Weight { source: 2, destination: 1, fraction: 0.5 },
  ]
}

test "meshes on different maps are refused" {
  expect Weights(Mesh.new(360), Mesh.new(720)) fails DifferentWidths {
    source: 360,
    destination: 720,
  }
}

// A row of cells that are 2 wide, and that goes all the way around the map.
fn ring(count: Int, offset: Int) -> Mesh {
  mesh_of(
    2 * count,
    List.filled_by(count, i => rectangle(2 * i + offset, 0, 2 * i + offset + 2, 1)),
  )
}

test "weights reach across blocks and batches" {
  count = each(block_size, 2 * block_size + 1)
  expected = List.filled_by(count, source => {
    [source, (source + 1) % count].sorted()
      .map(cell => { Weight { source, destination: cell, fraction: 0.5 } })
  })

  expect Weights(ring(count, 1), ring(count, 0)).list() == expected.flatten()
}

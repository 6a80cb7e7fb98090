const first_tile = Tile { level: 0, index: 0 }

fn at_width(width: Int) -> TileCopy { TileCopy { tile: first_tile, width } }

test "a partial copy is served until its tile is full" {
  var server = Server.new(size: 100)
  expect server.fetch(at_width(101)) fails NotFound { .. }

  server.grow_to(255)
  expect server.fetch(at_width(100)) == List.filled_by(100, leaf_hash)

  server.grow_to(256)
  expect server.fetch(at_width(each(100, 255))) fails NotFound { .. }
  expect server.head == Head { size: 256, root: root_of(server.fetch(at_width(256))) }
}

test "a server can send any hashes in place of a tile's" {
  var server = Server.new(size: 100)
  server.send_instead(first_tile, [leaf_hash(7)])
  expect server.fetch(at_width(100)) == [leaf_hash(7)]
}

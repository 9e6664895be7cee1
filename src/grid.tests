import ./testing/samples { blocks_of }

test "no ground has no pieces" { expect pieces(blocks_of("")).is_empty() }

test "a ring is one piece" {
  expect pieces(blocks_of("###/#.#/###")) == [blocks_of("###/#.#/###")]
}

test "a corner doesn't connect" {
  expect pieces(blocks_of("#./.#")) == [blocks_of("#"), blocks_of("../.#")]
}

test "arms that only meet in the last row are one piece" {
  expect pieces(blocks_of("#.#.#/#.#../###.#"))
    == [blocks_of("#.#/#.#/###"), blocks_of("....#"), blocks_of("//....#")]
}

test "the grid doesn't wrap around at its edges" {
  low = Int.min_value()
  high = Int.max_value()
  corners = [(low, low), (low, high), (high, low), (high, high)]
  expect pieces(Set.of(corners.map(((column, row)) => Block { column, row }))).size == 4
}

test "all ground on a small map is shared out among pieces that don't touch" {
  for mask in 0..4096 {
    var ground = Set<Block>()
    for at in 0..12 {
      if (mask >> at) % 2 == 1 { ground.add(Block { column: at % 4, row: at / 4 }) }
    }

    found = pieces(ground)
    expect found.sum(piece => piece.size) == ground.size
    expect ground.all(block => found.any(piece => piece.has(block)))
    for piece in found {
      expect pieces(piece) == [piece]
      expect piece.all(block => {
        block.neighbors().all(next => piece.has(next) == ground.has(next))
      })
    }
  }
}

// Map blocks, and how a set of them falls into connected pieces.
import json { Json }

pub data Block { column: Int, row: Int }

// In JSON, a block is [column, row].
pub Block is Json

pub Block is StandIn {
  fn stand_in(self) -> (Int, Int) { (@column, @row) }
  fn from_stand_in(take pair: (Int, Int)) -> Block? { Block { column: pair.0, row: pair.1 } }
}

pub fn shown_block(block: Block) -> Text { "({block.column},{block.row})" }

// Blocks touch if they share a side. A corner isn't enough.
pub spec fn touches(a: Block, b: Block) -> Bool {
  (a.column - b.column).abs() + (a.row - b.row).abs() == 1
}

// No block of the ground that's in `side` touches one that isn't.
pub spec fn is_clean_cut(ground: Set<Block>, side: Set<Block>) -> Bool {
  every a in ground {
    every b in ground {
      if touches(a, b) { side.has(a) == side.has(b) }
    }
  }
}

// The ground can't be divided in two without parting blocks that touch.
pub spec fn is_connected(ground: Set<Block>) -> Bool {
  every side: Set<Block> {
    if is_clean_cut(ground, side) {
      every a in ground {
        every b in ground { side.has(a) == side.has(b) }
      }
    }
  }
}

// The list has both blocks, and has `a` first.
pub spec fn comes_before(list: Set<Block>, a: Block, b: Block) -> Bool {
  list.position(a) is some(first) and list.position(b) is some(second) and first < second
}

// The blocks are all from the list, and in its order. `==` can't say so, as it ignores a Set's
// order.
pub spec fn is_in_order_of(blocks: [Block], list: Set<Block>) -> Bool {
  every at, block in blocks {
    list.has(block) and every earlier in blocks[..at] { comes_before(list, earlier, block) }
  }
}

// The piece is a connected part of the ground, and touches none of the rest.
pub spec fn is_piece_of(piece: Set<Block>, ground: Set<Block>) -> Bool {
  not piece.is_empty()
    and ground.has_all(piece)
    and is_connected(piece)
    and is_clean_cut(ground, piece)
}

// Each block of the ground is in exactly one of these pieces.
pub spec fn are_pieces_of(parts: [Set<Block>], ground: Set<Block>) -> Bool {
  (every piece in parts { is_piece_of(piece, ground) })
    and (every block in ground {
      any piece in parts { piece.has(block) }
    })
    and every at, piece in parts {
      every other in parts[..at] { not piece.has_any(other) }
    }
}

// Each piece keeps the ground's order, and the pieces are in the order of their first blocks.
pub spec fn are_in_order_of(parts: [Set<Block>], ground: Set<Block>) -> Bool {
  every at, piece in parts {
    is_in_order_of(piece.keys(), ground) and every other in parts[..at] {
      piece.keys().first() is some(later)
        and other.keys().first() is some(earlier)
        and comes_before(ground, earlier, later)
    }
  }
}

// Pieces that keep the order of the ground also keep that of a list which the ground was taken
// from.
pub proof fn order_carries_over(parts: [Set<Block>], ground: Set<Block>, list: Set<Block>) {
  require are_in_order_of(parts, ground), is_in_order_of(ground.keys(), list)
  claim are_in_order_of(parts, list)
}

pub proof fn order_is_kept(blocks: Set<Block>, ground: Set<Block>, list: Set<Block>) {
  require is_in_order_of(blocks.keys(), ground), is_in_order_of(ground.keys(), list)
  claim is_in_order_of(blocks.keys(), list)
}

spec fn has_all_around(ground: Set<Block>, piece: Set<Block>, block: Block) -> Bool {
  every other in ground {
    if touches(block, other) { piece.has(other) }
  }
}

pub fn Block.neighbors(self) -> List<Block> {
  claim every other: Block { result.has(other) == touches(self, other) }

  var found = List<Block>()
  if @column > Int.min_value() { found.push(Block { column: @column - 1, row: @row }) }
  if @column < Int.max_value() { found.push(Block { column: @column + 1, row: @row }) }
  if @row > Int.min_value() { found.push(Block { column: @column, row: @row - 1 }) }
  if @row < Int.max_value() { found.push(Block { column: @column, row: @row + 1 }) }
  found
}

// Returns all of the ground that can be reached from `start` without leaving it.
pub fn piece_around(ground: Set<Block>, start: Block) -> Set<Block> {
  proved require ground.has(start)
  claim result.has(start) and is_piece_of(result, ground)
  claim terminates

  var piece = Set.of([start]), unexplored: List<Block> = [start]
  while not unexplored.is_empty() {
    decreases ground.size - piece.size + unexplored.size
    invariant piece.has(start) and ground.has_all(piece) and is_connected(piece)
    invariant every block in unexplored { piece.has(block) }
    invariant every a in piece { unexplored.has(a) or has_all_around(ground, piece, a) }

    proof pigeonhole(piece.keys(), each => each, ground.keys())
    block = unexplored.pop() else panic("the list isn't empty")
    around = block.neighbors()
    spec left = ground.size - piece.size + unexplored.size
    for at, next in around {
      invariant ground.size - piece.size + unexplored.size == left
      invariant piece.has(start) and ground.has_all(piece) and is_connected(piece)
      invariant piece.has(block) and every waiting in unexplored { piece.has(waiting) }
      invariant every a in piece {
        a == block or unexplored.has(a) or has_all_around(ground, piece, a)
      }

      invariant every done in around[..at] { piece.has(done) or not ground.has(done) }

      prove touches(block, next)
      if ground.has(next) and piece.add(next) { unexplored.push(next) }
    }
  }

  piece
}

// Returns the same blocks in the ground's order. Filtering the ground for each piece would be slow
// when there are many, and `intersection` has no claim about its order.
pub fn reordered(piece: Set<Block>, ground: Set<Block>) -> Set<Block> {
  proved require ground.has_all(piece)
  claim every block: Block { result.has(block) == piece.has(block) }
  claim result.size == piece.size
  claim is_in_order_of(result.keys(), ground)

  var positions = piece.map(block => ground.position(block) else panic("the ground has the piece"))
  positions.sort()
  Set.of(positions.map(at => ground.key_at(at)))
}

// Splits the ground into its connected pieces, in the order that the ground first mentions them.
pub fn pieces(ground: Set<Block>) -> List<Set<Block>> {
  claim (result.size <= 1) == is_connected(ground)
  claim are_pieces_of(result, ground)
  claim are_in_order_of(result, ground)

  var found = List<Set<Block>>(), seen = Set<Block>()
  for block in ground {
    invariant every done in ground { _rest.has(done) or seen.has(done) }
    invariant every piece in found { is_piece_of(piece, ground) and seen.has_all(piece) }
    invariant every done in seen {
      any piece in found { piece.has(done) }
    }

    invariant every at, piece in found {
      every other in found[..at] { not piece.has_any(other) }
    }

    invariant are_in_order_of(found, ground)
    invariant every piece in found { piece.keys().first() is some(first) and not _rest.has(first) }

    if seen.has(block) { continue }
    reached = piece_around(ground, block)
    prove not reached.has_any(seen)
    piece = reordered(reached, ground)
    prove is_piece_of(piece, ground)
    prove not piece.has_any(seen)
    prove every member in piece { member == block or comes_before(ground, block, member) }
    prove piece.keys().first() == block
    seen.add_all(piece)
    found.push(piece)
  }

  found
}

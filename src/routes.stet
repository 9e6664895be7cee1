// Joins a piece's other targets to its start, each by a shortest way back.
part of trim

// Returns the start and then the targets' routes, most wanted first, as far as they fit in `count`.
fn routed(piece: Set<Block>, start: Block, targets: Set<Block>, count: Size) -> Set<Block> {
  by_distance = nearest(piece, start, piece.size)
  var kept = Set.of([start])
  for target in targets {
    if kept.has(target) or not piece.has(target) { continue }
    route = route_from(target, kept, by_distance, targets)
    if kept.size + route.size > count { break }
    kept.extend(route)
  }

  kept
}

// Returns the blocks from the target back toward the start, up to the first that touches `kept`.
fn route_from(
  target: Block,
  kept: Set<Block>,
  by_distance: Set<Block>,
  targets: Set<Block>,
) -> List<Block> {
  var route: List<Block> = [target], block = target
  while not block.neighbors().any(next => kept.has(next)) {
    block = step_back(block, by_distance, targets)
    route.push(block)
  }

  route
}

// Returns the best ranked neighbor that's a step nearer to the start. Blocks that touch are never
// equally near, so those are the neighbors that come earlier in `by_distance`.
fn step_back(block: Block, by_distance: Set<Block>, targets: Set<Block>) -> Block {
  here = by_distance.position(block) else panic("the piece has the block")
  nearer = block.neighbors().filter(next => by_distance.position(next) is some(at) and at < here)
  nearer.min_by(
    next => (targets.position(next) else targets.size, by_distance.position(next) else here)
  ) else panic("only the start has no nearer neighbor")
}

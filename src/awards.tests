// Compares `award` with the slow model, on generated releases.
import random
import ./release { Application, Company }
import ./testing/model { model_awards }
import ./testing/samples { as_list, blocks_of, expect_same, filed, terms_with }
import ./testing/worlds { World }

test "matches the model, however the applications are listed" (world: World) {
  var release = world.release(_ => true)
  expected = model_awards(world.terms(), world.queue())
  expect_same(award(release), expected)

  release.applications.reverse()
  expect_same(award(release), expected)
}

// The 4 by 3 map has little room for winding pieces, or for several that are large enough.
test "matches the model on ragged ground, where everyone accepts part" (seed: u32) {
  most_targets = each(3, 8, 36)
  var rng = random.new(seed), queue = List<Application>()
  for day, id in ["A1", "B1", "A2", "B2"] {
    var blocks = blocks_of("######/".repeat(6)).keys().filter(_ => rng.below(3) > 0)
    rng.shuffle(edit blocks)
    targets = as_list(blocks.first_items(rng.below(most_targets + 1)))
    rng.shuffle(edit blocks)
    queue.push(filed(id, day, as_list(blocks), accept_part: true, targets: targets))
  }

  min_blocks = 1 + rng.below(3)
  company = Company { holding_limit: rng.below(20), already_held: rng.below(3) }
  terms = terms_with(min_blocks, min_blocks + rng.below(10), company: company)
  expect_same(award(Release { terms, applications: queue }), model_awards(terms, queue))
}

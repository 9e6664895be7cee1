// The recorded ballots, looked up by an application's id.
import ./problems { Problem }
import ./soundness

// Which ballot an application was in, and where it came.
pub data Draw { ballot: Size, place: Size }

pub Draw is Ordered

// The map has every id that was drawn, with its place, and no others.
pub spec fn are_draws_of(draws: Map<Text, Draw>, ballots: [List<Text>]) -> Bool {
  are_recorded_in(draws, ballots) and every ballot, ids in ballots {
    every place, id in ids { draws.get(id) == Draw { ballot, place } }
  }
}

spec fn are_recorded_in(draws: Map<Text, Draw>, ballots: [List<Text>]) -> Bool {
  every id, draw in draws {
    ballots.get(draw.ballot) is some(ids) and ids.get(draw.place) == id
  }
}

pub fn draws_by_id(ballots: [List<Text>]) -> Map<Text, Draw> {
  claim if succeeds { are_draws_of(result, ballots) }
  claim if fails problem {
    problem is :drawn_twice(id) and soundness.is_drawn_twice(id, ballots)
  }

  var draws = Map<Text, Draw>()
  for ballot, ids in ballots {
    for place, id in ids {
      invariant are_recorded_in(draws, ballots)
      invariant every _, draw in draws { draw < Draw { ballot, place } }
      invariant every done, drawn in ballots[..ballot] {
        every at, other in drawn { draws.get(other) == Draw { ballot: done, place: at } }
      }

      invariant every at, other in ids[..place] { draws.get(other) == Draw { ballot, place: at } }

      if draws.has(id) { fail Problem.drawn_twice(id) }
      draws[id] = Draw { ballot, place }
    }
  }

  draws
}

pub fn share_a_ballot(first: Str, second: Str, draws: Map<Text, Draw>) -> Bool {
  draws.get(first) is some(a) and draws.get(second) is some(b) and a.ballot == b.ballot
}

// Changes of institute. A move splits a membership in two, so nothing else has to know about it.
import ./people { Membership }
import ./periods { Day, Period }

// `day` is the first one at the new institute, and `line` is the move's line in moves.csv.
pub data Move { day: Day, from: Text, to: Text, line: Int }

// `unmatched` has the moves from an institute that the person wasn't at.
pub data Moved { memberships: List<Membership>, unmatched: List<Move> }

// Applies one person's moves, which may be in any order.
pub fn apply(memberships: [Membership], moves: [Move]) -> Moved {
  // A move never adds a day of service or takes one away.
  claim every day: Int { serves(result.memberships, day) == serves(memberships, day) }

  in_order = moves.sorted_by(move => move.day)
  var pieces = List<Membership>(), matched_lines = Set<Int>()
  for membership in memberships { pieces += split(membership, in_order, edit matched_lines) }

  Moved { memberships: pieces, unmatched: moves.filter(move => not matched_lines.has(move.line)) }
}

fn split(membership: Membership, moves: [Move], edit matched_lines: Set<Int>) -> List<Membership> {
  claim every day: Int { serves(result, day) == serves([membership], day) }

  var pieces = List<Membership>(), rest = membership
  var moved_on: Day? = none
  for move in moves {
    // One day's moves happen at once, so that their order in the file doesn't matter.
    if move.from != rest.institute or not rest.period.has(move.day) or moved_on == move.day {
      continue
    }

    if move.day > rest.period.first {
      pieces.push(Membership { ..rest, period: Period { ..rest.period, last: move.day - 1 } })
    }

    rest = Membership {
      ..rest,
      institute: move.to,
      period: Period { ..rest.period, first: move.day },
    }

    moved_on = move.day
    matched_lines.add(move.line)
  }

  pieces + [rest]
}

spec fn serves(memberships: [Membership], day: Int) -> Bool {
  any held in memberships {
    held.effect == :author and held.period.first <= day <= held.period.last
  }
}

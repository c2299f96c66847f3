// Changes of institute. A move splits a membership in two, so nothing else has to know about it.
import ./people { Membership, belongs_to }
import ./periods { Day, Period }

// `day` is the first one at the new institute, and `line` is the move's line in moves.csv.
pub data Move { day: Day, from: Text, to: Text, line: Int }

// `unmatched` has the moves from an institute that the person wasn't at.
pub data Moved { memberships: List<Membership>, unmatched: List<Move> }

// Applies one person's moves, which may be in any order.
pub fn apply(memberships: [Membership], moves: [Move]) -> Moved {
  // A move never adds a day of service or takes one away.
  claim every day: Int { serves(result.memberships, day) == serves(memberships, day) }

  // On each day, a person is just where their memberships have been moved to by then.
  claim every id: Text {
    every day: Int {
      belongs_to(result.memberships, id, day) == is_moved_to(memberships, moves, id, day)
    }
  }

  claim every piece in result.memberships { is_mentioned(piece.institute, memberships, moves) }

  // No move is dropped in silence: it's refused, or the person is at its new institute that day.
  claim if moves.all_distinct(move => move.line) {
    every move in moves {
      result.unmatched.has(move) or belongs_to(result.memberships, move.to, move.day)
    }
  }

  in_order = moves.sorted_by(move => move.day)
  proof sorting_changes_nothing(moves, in_order)
  var pieces = List<Membership>(), matched_lines = Set<Int>()
  for membership in memberships {
    invariant every line in matched_lines {
      any move in in_order { move.line == line and belongs_to(pieces, move.to, move.day) }
    }

    pieces += split(membership, in_order, edit matched_lines)
  }

  Moved { memberships: pieces, unmatched: moves.filter(move => not matched_lines.has(move.line)) }
}

fn split(membership: Membership, moves: [Move], edit matched_lines: Set<Int>) -> List<Membership> {
  proved require every later in 0..moves.size {
    every earlier in 0..later { moves[earlier].day <= moves[later].day }
  }

  claim every day: Int { serves(result, day) == serves([membership], day) }
  claim every id: Text {
    every day: Int {
      belongs_to(result, id, day)
        == (membership.period.first <= day <= membership.period.last
          and institute_on(membership, moves, day) == id)
    }
  }

  claim every piece in result {
    piece.institute == membership.institute or any move in moves { move.to == piece.institute }
  }

  claim every line in matched_lines {
    (old matched_lines).has(line)
      or any move in moves { move.line == line and belongs_to(result, move.to, move.day) }
  }

  var pieces = List<Membership>(), rest = membership
  var moved_on: Day? = none
  for at, move in moves {
    invariant rest.period.last == membership.period.last
      and membership.period.first <= rest.period.first
    invariant if moved_on is some(day) {
      day == rest.period.first and any done in moves[..at] { done.day == day }
    } else {
      rest.period.first == membership.period.first
    }

    invariant institute_on(membership, moves, moved_on else (rest.period.first - 1))
      == rest.institute
    invariant every done in moves[..at] {
      done.from != rest.institute or not rest.period.has(done.day) or moved_on == done.day
    }

    invariant every id: Text {
      every day: Int {
        belongs_to(pieces, id, day)
          == (membership.period.first <= day < rest.period.first
            and institute_on(membership, moves, day) == id)
      }
    }

    invariant every line in matched_lines {
      (old matched_lines).has(line) or any done in moves {
        done.line == line
          and (belongs_to(pieces, done.to, done.day)
            or (moved_on == done.day and done.to == rest.institute))
      }
    }

    // One day's moves happen at once, so that their order in the file doesn't matter.
    if move.from != rest.institute or not rest.period.has(move.day) or moved_on == move.day {
      continue
    }

    proof stays_until(membership, moves, moved_on else (rest.period.first - 1), move.day - 1)
    if move.day > rest.period.first {
      pieces.push(Membership { ..rest, period: Period { ..rest.period, last: move.day - 1 } })
    }

    rest = Membership {
      ..rest,
      institute: move.to,
      period: Period { ..rest.period, first: move.day },
    }

    moved_on = move.day
    matched_lines.add(move.line)
  }

  proof stays_until(membership, moves, moved_on else (rest.period.first - 1), rest.period.last)
  pieces + [rest]
}

pub spec fn is_mentioned(id: Text, memberships: [Membership], moves: [Move]) -> Bool {
  (any held in memberships { held.institute == id }) or any move in moves { move.to == id }
}

spec fn is_moved_to(memberships: [Membership], moves: [Move], id: Text, day: Int) -> Bool {
  any held in memberships {
    held.period.first <= day <= held.period.last and institute_on(held, moves, day) == id
  }
}

// Follows a membership through the calendar. Each day it takes the first move, if there is one,
// that leaves from where it was that morning.
spec fn institute_on(held: Membership, moves: [Move], day: Int) -> Text {
  decreases day - held.period.first + 1

  if day < held.period.first { return held.institute }
  morning = institute_on(held, moves, day - 1)
  destination(moves, morning, day)
}

spec fn destination(moves: [Move], from: Text, day: Int) -> Text {
  at = moves.find_where(move => move.day == day and move.from == from) else return from
  moves[at].to
}

proof fn stays_until(held: Membership, moves: [Move], since: Int, until: Int) {
  require held.period.first - 1 <= since <= until
  require every move in moves {
    not (since < move.day <= until and move.from == institute_on(held, moves, since))
  }

  decreases until - since
  claim every day in since..until + 1 {
    institute_on(held, moves, day) == institute_on(held, moves, since)
  }

  if since < until { stays_until(held, moves, since, until - 1) }
}

proof fn sorting_changes_nothing(moves: [Move], in_order: [Move]) {
  require every from: Text {
    every day: Int {
      destination(in_order, from, day) == destination(moves, from, day)
    }
  }

  claim every held: Membership {
    every day: Int {
      institute_on(held, in_order, day) == institute_on(held, moves, day)
    }
  }
}

spec fn serves(memberships: [Membership], day: Int) -> Bool {
  any held in memberships {
    held.effect == :author and held.period.first <= day <= held.period.last
  }
}

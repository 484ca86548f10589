// Facts about the order of moves.
part of turns

// A move that some viewer could make.
pub spec fn is_real(move: Move) -> Bool {
  move.kbps >= 0 and move.weight >= 1 and 0 <= move.served < move.waiting
}

pub proof fn moves_are_ordered(a: Move, b: Move, c: Move) {
  require is_real(a), is_real(b), is_real(c), not is_due_before(a, b), not is_due_before(b, c)
  claim not is_due_before(a, c)
}

proof fn count_from(count: Int, first: Int) {
  require 0 <= first, 0 <= count
  claim range_list(0, count).count(each => each >= first) == max(count - first, 0)
}

pub proof fn last_ones_are_after(move: Move, next: Move, later: Int) {
  require 0 <= later <= next.served
  require every served in 0..next.served {
    is_due_before(move, Move { ..next, served }) == (served >= next.served - later)
  }

  claim made_after(move, next) == later

  count_from(next.served, next.served - later)
}

// The moves of a step that are due no later than `move` are its first ones.
pub proof fn first_ones_are_through(move: Move, next: Move, served: Int) {
  require move.waiting >= 1, 0 <= served < next.served
  decreases next.served
  claim (served < made_through(move, next)) == not is_due_before(move, Move { ..next, served })

  last = next.served - 1
  fewer = Move { ..next, served: last }
  if served < last { first_ones_are_through(move, fewer, served) }
  if last > 0 { first_ones_are_through(move, fewer, last - 1) }
}

pub proof fn more_are_through_later(move: Move, later: Move, all: Move) {
  require is_real(move), is_real(later), not is_due_before(later, move)
  require all.kbps >= 0, all.weight >= 1, 0 <= all.served <= all.waiting
  claim made_through(move, all) <= made_through(later, all)

  served = made_through(move, all) - 1
  if served >= 0 {
    first_ones_are_through(move, all, served)
    moves_are_ordered(later, move, Move { ..all, served })
  }
}

// With fewer of a group waiting, each of its moves is a larger share, and so is due no sooner.
pub proof fn freezing_only_delays(move: Move, next: Move, all: Move) {
  require is_real(move), all == Move { ..next, waiting: all.waiting, served: all.waiting }
  require 0 <= next.served <= next.waiting <= all.waiting
  claim made_through(move, next) <= made_through(move, all)

  served = made_through(move, next) - 1
  if served >= 0 {
    first_ones_are_through(move, next, served)
    first_ones_are_through(move, all, served)
  }
}

// How many of a step's moves are due after a group's last viewer.
pub proof fn last_is_counted(last: Move, all: Move) {
  require last.waiting >= 1, last.served == last.waiting - 1, all.served == all.waiting >= 1

  spec in_tie = if all.group <= last.group {
    (all.waiting - 1) / last.waiting
  } else {
    all.waiting / last.waiting
  }

  spec later = if has_earlier_turn(all, last) {
    0
  } else if has_earlier_turn(last, all) {
    all.served
  } else {
    in_tie
  }

  claim made_after(last, all) == later, 0 <= in_tie <= all.served

  last_ones_are_after(last, all, later)
}

// Of two like groups in one turn, the one that's listed first is level or one viewer ahead.
pub proof fn like_moves_alternate(a: Move, b: Move) {
  require a.kbps == b.kbps, a.weight == b.weight, a.group < b.group, 0 <= a.waiting - b.waiting <= 1
  require 0 <= a.served <= a.waiting, 0 <= b.served <= b.waiting
  require a.served == a.waiting
    or b.served == 0
    or not is_due_before(a, Move { ..b, served: b.served - 1 })
  require b.served == b.waiting
    or a.served == 0
    or not is_due_before(b, Move { ..a, served: a.served - 1 })
  claim 0 <= a.served - b.served <= 1
}

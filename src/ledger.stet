// A client's prepaid minutes, and what becomes of them at the end of a week.
import json { Json }
import time { Date }

// The upper limit is over 8,000 years. It's only there so that totals fit in an Int.
pub type Minutes = Int where 0 <= it < 1 << 32

pub type Kind = guaranteed | rollover

// Prepaid minutes that share a last day. `is_extended` marks those that a week has extended, and
// under a cap also those that have taken their place (see `pass_on_extensions`).
pub data Lot { kind: Kind, minutes: Minutes, expires: Date, is_extended: Bool = false }

pub Lot is Json

// The days of the week that's being settled, and the last day of minutes that it extends.
pub data Term { first_day: Date, last_day: Date, extended_until: Date }
  where first_day <= last_day < extended_until

pub data Statement {
  spent: List<Lot> = [],
  expired: List<Lot> = [],
  balance: List<Lot> = [],   // Next week starts from this.
  extended: List<Lot> = [],  // The part of `balance` that this week extended.
}

pub Statement is Json

// A week is planned as a whole, so minutes that expire during it are good for all of it.
pub fn Lot.usable_minutes(self, term: Term) -> Minutes {
  if @expires >= term.first_day { @minutes } else { 0 }
}

pub spec fn total(lots: [Lot]) -> Int { lots.sum(lot => lot.minutes) }

pub spec fn total_good_on(lots: [Lot], day: Date) -> Int {
  lots.sum(lot => if lot.expires >= day { lot.minutes } else { 0 })
}

// The minutes that are good in this week, but not after `day`.
pub spec fn total_ending(lots: [Lot], term: Term, day: Date) -> Int {
  lots.sum(lot => if term.first_day <= lot.expires <= day { lot.minutes } else { 0 })
}

pub spec fn Statement.left_to_end(self, term: Term, day: Date) -> Int {
  total_ending(@expired, term, day) + total_ending(@balance, term, day)
}

pub spec fn Statement.accounted_for(self) -> Int {
  total(@spent) + total(@expired) + total(@balance)
}

pub spec fn total_of_kind(lots: [Lot], kind: Kind) -> Int {
  lots.sum(lot => if lot.kind == kind { lot.minutes } else { 0 })
}

pub spec fn Statement.accounted_as(self, kind: Kind) -> Int {
  total_of_kind(@spent, kind) + total_of_kind(@expired, kind) + total_of_kind(@balance, kind)
}

pub spec fn total_extended(lots: [Lot]) -> Int {
  lots.sum(lot => if lot.is_extended { lot.minutes } else { 0 })
}

pub spec fn total_extended_to(lots: [Lot], day: Date) -> Int {
  lots.sum(lot => if lot.is_extended and lot.expires >= day { lot.minutes } else { 0 })
}

pub spec fn Statement.accounted_as_extended(self) -> Int {
  total_extended(@spent) + total_extended(@expired) + total_extended(@balance)
}

// Unused rollover that's good after the week, which is all that a cap counts or takes.
pub spec fn Lot.is_bankable(self, term: Term) -> Bool {
  @kind is :rollover and not @is_extended and @expires > term.last_day
}

pub spec fn total_bankable(lots: [Lot], term: Term) -> Int {
  lots.sum(lot => if lot.is_bankable(term) { lot.minutes } else { 0 })
}

// The lots are all good after the week, and those that run out soonest come first.
pub spec fn is_carried(lots: [Lot], term: Term) -> Bool {
  every j in 0..lots.size {
    lots[j].expires > term.last_day and every i in 0..j { lots[i].expires <= lots[j].expires }
  }
}

// Takes `used` minutes from the lots, and extends as many of the rest as the agency `owed` the
// client and didn't serve. The extended minutes are the ones that would have paid for that work.
pub fn settle(lots: [Lot], used: Int, owed: Int, term: Term) -> Statement {
  require 0 <= used <= lots.sum(lot => lot.usable_minutes(term)), owed >= 0
  claim total(result.spent) == used
  claim result.accounted_for() == total(lots)
  claim total(result.extended) == min(owed, total_good_on(lots, term.first_day) - used)

  // The harm: minutes that the client asked for are gone, or are gone before their day.
  claim used + total_good_on(result.balance, term.extended_until)
    >= min(used + owed, total_good_on(lots, term.first_day))
  claim every lot in result.expired { lot.expires <= term.last_day }

  // Until the extension ends, as few minutes are left to run out by any day as if all the work had
  // been done, and paid for in the best way.
  claim every day: Date {
    if term.last_day <= day < term.extended_until {
      result.left_to_end(term, day) == max(total_ending(lots, term, day) - used - owed, 0)
    }
  }

  // No minute changes its kind, and those that are left last at least as long as they did.
  claim every kind: Kind { result.accounted_as(kind) == total_of_kind(lots, kind) }
  claim every day: Date {
    if day > term.last_day {
      total_good_on(result.balance, day)
        >= min(total_good_on(lots, day), total_good_on(lots, term.first_day) - used)
    }
  }

  // What a cap goes by. Here only an extension marks minutes as extended, and they keep that mark.
  claim is_carried(result.balance, term)
  claim total_extended_to(result.balance, term.extended_until) >= total(result.extended)
  claim total_extended(result.expired) + total_extended(result.balance)
    <= total(result.extended) + total_extended(lots)
  claim result.accounted_as_extended() >= total_extended(lots)

  var statement = Statement {}, to_spend = used, to_extend = owed
  ordered = in_paying_order(lots)
  for at, lot in ordered {
    invariant to_spend == max(used - total_good_on(ordered[..at], term.first_day), 0)
    invariant to_extend
      == owed - min(owed, total_good_on(ordered[..at], term.first_day) - (used - to_spend))
    invariant total(statement.spent) == used - to_spend
    invariant total(statement.extended) == owed - to_extend
    invariant total_good_on(statement.balance, term.extended_until) >= owed - to_extend
    invariant total_extended_to(statement.balance, term.extended_until) >= owed - to_extend
    invariant statement.accounted_for() == total(ordered[..at])
    invariant every kept in statement.balance { kept.expires > term.last_day }
    invariant total_extended(statement.expired) + total_extended(statement.balance)
      <= owed - to_extend + total_extended(ordered[..at])
    invariant statement.accounted_as_extended() >= total_extended(ordered[..at])
    invariant every day: Date {
      if at == 0 or ordered[at - 1].expires <= day {
        total_ending(ordered[..at], term, day) == total_good_on(ordered[..at], term.first_day)
      }
    }

    invariant every day: Date {
      if day < term.extended_until {
        statement.left_to_end(term, day)
          == max(total_ending(ordered[..at], term, day) - used - owed, 0)
      }
    }

    invariant every kind: Kind {
      statement.accounted_as(kind) == total_of_kind(ordered[..at], kind)
    }

    invariant every day: Date {
      if day > term.last_day {
        total_good_on(statement.balance, day) >= min(
          total_good_on(ordered[..at], day),
          total_good_on(ordered[..at], term.first_day) - (used - to_spend),
        )
      }
    }

    spent = min(lot.usable_minutes(term), to_spend)
    extended = min(lot.usable_minutes(term) - spent, to_extend)
    statement.add(lot, spent, extended, term)
    to_spend -= spent
    to_extend -= extended
  }

  // An extension can move a lot past others.
  Statement {
    ..statement,
    balance: in_paying_order(statement.balance),
    extended: in_paying_order(statement.extended),
  }
}

// Extended minutes that were spent or extended again may have gone to other work than they were
// kept for. So as many of the settled balance's other minutes are marked in their place.
pub fn Statement.pass_on_extensions(edit self, opening: [Lot], term: Term) {
  proved require is_carried(@balance, term)
  proved require total_extended(@expired) + total_extended(@balance)
    <= total_extended(opening) + total(@extended)
  claim @spent == old @spent and @expired == old @expired and @extended == old @extended
  claim is_carried(@balance, term) and only_marks(@balance, old @balance, term)
  claim total_extended(@balance) >= total_extended(old @balance)
  claim total_extended(@balance)
    == min(total_extended(opening) + total(@extended) - total_extended(@expired), total(@balance))

  // Each marked minute that has expired or is left either was extended this week, or came in marked
  // and was left alone. The others that came in marked are just those spent or extended again.
  marked_now = extended_in(@expired) + extended_in(@balance)
  left_alone = marked_now - @extended.sum(lot => Int(lot.minutes))
  used_up = extended_in(opening) - left_alone
  @balance = in_paying_order(with_marked(@balance, used_up, term))
}

fn extended_in(lots: [Lot]) -> Int {
  claim result == total_extended(lots)

  lots.sum(lot => if lot.is_extended { Int(lot.minutes) } else { 0 })
}

// Marks the first of the unextended minutes as extended, up to this many.
fn with_marked(lots: [Lot], minutes: Int, term: Term) -> List<Lot> {
  require minutes >= 0
  proved require every lot in lots { lot.expires > term.last_day }
  claim only_marks(result, lots, term) and every lot in result { lot.expires > term.last_day }
  claim total_extended(result) == min(total_extended(lots) + minutes, total(lots))

  var marked = List<Lot>(), left = minutes
  for at, lot in lots {
    invariant only_marks(marked, lots[..at], term)
    invariant left >= 0 and total_extended(marked) == total_extended(lots[..at]) + minutes - left
    invariant left == 0 or total_extended(marked) == total(marked)

    part = if lot.is_extended { 0 } else { min(Int(lot.minutes), left) }
    if part > 0 { marked.push(Lot { ..lot, minutes: part, is_extended: true }) }
    if part < lot.minutes { marked.push(Lot { ..lot, minutes: lot.minutes - part }) }
    left -= part
  }

  marked
}

// The lots have the same minutes as before, of each kind and last day, and none has lost its mark.
pub spec fn only_marks(lots: [Lot], before: [Lot], term: Term) -> Bool {
  total(lots) == total(before)
    and (every kind: Kind { total_of_kind(lots, kind) == total_of_kind(before, kind) })
    and every day: Date {
      total_ending(lots, term, day) == total_ending(before, term, day)
        and total_good_on(lots, day) == total_good_on(before, day)
        and total_extended_to(lots, day) >= total_extended_to(before, day)
    }
}

// Expires the unused rollover that a settled balance has above the cap, soonest first.
pub fn Statement.apply_cap(edit self, cap: Minutes, term: Term) {
  proved require is_carried(@balance, term)
  proved require every lot in @expired { lot.expires <= term.last_day }
  claim @spent == old @spent and @extended == old @extended
  claim total_bankable(@balance, term) == min(total_bankable(old @balance, term), cap)
  claim @takes_only_soonest(term)
  claim @moves_only_bankable(old @expired, old @balance, term)
  claim total_bankable(@expired, term) == max(total_bankable(old @balance, term) - cap, 0)
  claim if total_extended(old @balance) == total(old @balance) { @expired == old @expired }

  spec ran_out = @expired
  lots = replace(edit @balance, [])
  var excess = max(lots.sum(lot => lot.unused_rollover()) - cap, 0)
  spec over = excess
  for at, lot in lots {
    invariant excess == max(over - total_bankable(lots[..at], term), 0)
    invariant total_bankable(@expired, term) == over - excess
    invariant total_bankable(@balance, term) == total_bankable(lots[..at], term) - (over - excess)
    invariant excess == 0 or every kept in @balance { not kept.is_bankable(term) }
    invariant every gone in @expired {
      gone.expires <= term.last_day or at > 0 and gone.expires <= lots[at - 1].expires
    }

    invariant over > 0 or @expired == ran_out
    invariant @takes_only_soonest(term)
    invariant @moves_only_bankable(ran_out, lots[..at], term)

    taken = min(lot.unused_rollover(), excess)
    prove lots[..at + 1] == lots[..at] + [lot]
    @split(lot, taken, term)
    excess -= taken
  }
}

// Expires `taken` minutes of the lot, and keeps the rest.
fn Statement.split(edit self, lot: Lot, taken: Minutes, term: Term) {
  require taken <= lot.unused_rollover()
  claim taken > 0 or @expired == old @expired
  claim total(@expired) + total(@balance) == total(old @expired) + total(old @balance) + lot.minutes
  claim total_extended(@expired) == total_extended(old @expired)
  claim total_extended(@balance)
    == total_extended(old @balance) + if lot.is_extended { lot.minutes } else { 0 }
  claim every kind: Kind {
    @accounted_as(kind)
      == (old self).accounted_as(kind) + if lot.kind == kind { lot.minutes } else { 0 }
  }

  claim every day: Date {
    @left_to_end(term, day)
      == (old self).left_to_end(term, day)
        + if term.first_day <= lot.expires <= day { lot.minutes } else { 0 }
  }

  claim every day: Date {
    total_good_on(@expired, day) + total_good_on(@balance, day)
      == total_good_on(old @expired, day)
        + total_good_on(old @balance, day)
        + if lot.expires >= day { lot.minutes } else { 0 }
  }

  claim every day: Date {
    total_extended_to(@balance, day)
      == total_extended_to(old @balance, day)
        + if lot.is_extended and lot.expires >= day { lot.minutes } else { 0 }
  }

  if taken > 0 { @expired.push(Lot { ..lot, minutes: taken }) }
  if taken < lot.minutes { @balance.push(Lot { ..lot, minutes: lot.minutes - taken }) }
}

// What expires before its day is bankable, and would have run out no later than any that's banked.
pub spec fn Statement.takes_only_soonest(self, term: Term) -> Bool {
  every gone in @expired {
    gone.expires <= term.last_day
      or gone.is_bankable(term) and every kept in @balance {
        if kept.is_bankable(term) { gone.expires <= kept.expires }
      }
  }
}

// Between them, the two lists have the same minutes as these did, and no extended ones have moved.
pub spec fn Statement.moves_only_bankable(
  self,
  expired: [Lot],
  balance: [Lot],
  term: Term,
) -> Bool {
  total(@expired) + total(@balance) == total(expired) + total(balance)
    and total_extended(@expired) == total_extended(expired)
    and total_extended(@balance) == total_extended(balance)
    and (every kind: Kind {
      total_of_kind(@expired, kind) + total_of_kind(@balance, kind)
        == total_of_kind(expired, kind) + total_of_kind(balance, kind)
    })
    and every day: Date {
      @left_to_end(term, day) == total_ending(expired, term, day) + total_ending(balance, term, day)
        and total_good_on(@expired, day) + total_good_on(@balance, day)
          == total_good_on(expired, day) + total_good_on(balance, day)
        and total_extended_to(@balance, day) == total_extended_to(balance, day)
    }
}

// Extended minutes weren't left unused: they stand for work that the agency was too full to do.
fn Lot.unused_rollover(self) -> Int {
  if @kind is :rollover and not @is_extended { @minutes } else { 0 }
}

// The minutes that run out soonest pay first, whatever their kind.
fn in_paying_order(lots: [Lot]) -> List<Lot> {
  claim total(result) == total(lots) and total_extended(result) == total_extended(lots)
  claim every kind: Kind { total_of_kind(result, kind) == total_of_kind(lots, kind) }
  claim every day: Date { total_good_on(result, day) == total_good_on(lots, day) }
  claim every day: Date {
    total_extended_to(result, day) == total_extended_to(lots, day)
  }

  claim every term: Term {
    every day: Date {
      total_ending(result, term, day) == total_ending(lots, term, day)
    }
  }

  lots.sorted_by(lot => (lot.expires, not lot.is_extended, Int(lot.kind)))
}

// Records what became of each minute of one lot.
fn Statement.add(edit self, lot: Lot, spent: Minutes, extended: Minutes, term: Term) {
  require spent + extended <= lot.minutes
  claim total(@spent) == total(old @spent) + spent
  claim total(@extended) == total(old @extended) + extended
  claim @accounted_for() == (old self).accounted_for() + lot.minutes
  claim total_good_on(@balance, term.extended_until)
    >= total_good_on(old @balance, term.extended_until) + extended
  claim every day: Date {
    if day < term.extended_until {
      @left_to_end(term, day)
        == (old self).left_to_end(term, day)
          + if term.first_day <= lot.expires <= day { lot.minutes - spent - extended } else { 0 }
    }
  }

  claim every kind: Kind {
    @accounted_as(kind)
      == (old self).accounted_as(kind) + if lot.kind == kind { lot.minutes } else { 0 }
  }

  claim every day: Date {
    total_good_on(@balance, day)
      >= total_good_on(old @balance, day)
        + if term.last_day < day <= lot.expires { lot.minutes - spent } else { 0 }
  }

  claim @accounted_as_extended()
    >= (old self).accounted_as_extended() + if lot.is_extended { lot.minutes } else { 0 }
  claim total_extended(@expired) + total_extended(@balance)
    <= total_extended(old @expired)
      + total_extended(old @balance)
      + extended
      + if lot.is_extended { lot.minutes } else { 0 }
  claim total_extended_to(@balance, term.extended_until)
    >= total_extended_to(old @balance, term.extended_until) + extended

  if spent > 0 { @spent.push(Lot { ..lot, minutes: spent }) }

  if extended > 0 {
    expires = if lot.expires > term.extended_until { lot.expires } else { term.extended_until }
    renewed = Lot { kind: lot.kind, minutes: extended, expires, is_extended: true }
    @extended.push(renewed)
    @balance.push(renewed)
  }

  rest = Lot { ..lot, minutes: lot.minutes - spent - extended }
  if rest.minutes == 0 { return }
  if rest.expires > term.last_day { @balance.push(rest) } else { @expired.push(rest) }
}

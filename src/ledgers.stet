// The books of each pen, and of the whole farm (R9).

pub module

must not panic

import big
import ./pens { Totals }

// Fish and live grams, added up over any number of operations. They can pass 64 bits.
pub data Sum { fish: big.Integer, grams: big.Integer }

// `received` and `sent` are the spec's `in` and `out`.
pub data Books {
  stocked: Sum,
  gained: Sum,
  received: Sum,
  sent: Sum,
  dead: Sum,
  harvested: Sum,
  total: Sum,
}

pub type Account = stocked | gained | received | sent | dead | harvested

// An account is added up in Ints, which keeps a ledger small and booking quick. If it would
// overflow, what it had moves to `set_aside`. That takes over 18 million operations each time.
type Ledger { running: [Totals; 6], set_aside: List<(Account, Totals)> }

// The whole farm has a ledger of its own, so reading its books doesn't have to visit every pen.
pub type Ledgers { by_pen: Map<Text, Ledger>, whole: Ledger }

internal fn Ledgers.new() -> Ledgers { Ledgers { by_pen: Map(), whole: Ledger() } }

internal fn Ledgers.record(edit self, name: Str, account: Account, amount: Totals) {
  @by_pen.get_or_insert(name, Ledger()).record(account, amount)
  @whole.record(account, amount)
}

// A pen with nothing recorded has all zeros.
internal fn Ledgers.of_pen(self, name: Str) -> Books { (@by_pen.get(name) else Ledger()).books() }

internal fn Ledgers.of_farm(self) -> Books { @whole.books() }

fn Ledger.new() -> Ledger {
  Ledger { running: [Totals { fish: 0, grams: 0 }; 6], set_aside: [] }
}

fn Ledger.record(edit self, account: Account, amount: Totals) {
  edit running = @running[Int(account)]
  if running.fish.checked_add(amount.fish) is some(fish)
      and running.grams.checked_add(amount.grams) is some(grams) {
    running = Totals { fish, grams }
  } else {
    @set_aside.push((account, running))
    running = amount
  }
}

fn Ledger.books(self) -> Books {
  stocked = @sum(:stocked)
  gained = @sum(:gained)
  received = @sum(:received)
  sent = @sum(:sent)
  dead = @sum(:dead)
  harvested = @sum(:harvested)
  total = stocked.plus(gained).plus(received).minus(sent).minus(dead).minus(harvested)
  Books { stocked, gained, received, sent, dead, harvested, total }
}

fn Ledger.sum(self, account: Account) -> Sum {
  var sum = Sum.of(@running[Int(account)])
  for (owner, amount) in @set_aside {
    if owner == account { sum = sum.plus(Sum.of(amount)) }
  }

  sum
}

fn Sum.of(amount: Totals) -> Sum {
  Sum { fish: big.Integer.from_int(amount.fish), grams: big.Integer.from_int(amount.grams) }
}

fn Sum.plus(self, other: Sum) -> Sum {
  Sum { fish: @fish.add(other.fish), grams: @grams.add(other.grams) }
}

fn Sum.minus(self, other: Sum) -> Sum {
  Sum { fish: @fish.sub(other.fish), grams: @grams.sub(other.grams) }
}

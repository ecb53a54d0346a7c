// The books of each pen, and of the whole farm (R9).

pub module

must not panic

import big
import ./pens { Totals }

// Fish and live grams, added up over any number of operations. They can pass 64 bits.
pub data Sum { fish: big.Integer, grams: big.Integer }

// `received` and `sent` are the spec's `in` and `out`.
pub data Books {
  stocked: Sum,
  gained: Sum,
  received: Sum,
  sent: Sum,
  dead: Sum,
  harvested: Sum,
  total: Sum,
}

pub type Account = stocked | gained | received | sent | dead | harvested

const account_count = Account.all.size

// An account is added up in Ints, which keeps a ledger small and booking quick. If it would
// overflow, what it had moves to `set_aside`. That takes over 18 million operations each time.
type Ledger { running: [Totals; account_count], set_aside: List<(Account, Totals)> }

// The whole farm has a ledger of its own, so reading its books doesn't have to visit every pen.
pub type Ledgers { by_pen: Map<Text, Ledger>, whole: Ledger }
  claim is_sum_of(@whole, @by_pen)

spec fn is_sum_of(whole: Ledger, by_pen: Map<Text, Ledger>) -> Bool {
  opaque

  every account: Account {
    every measure: Measure {
      whole.amount(account, measure)
        == by_pen.values().sum(ledger => ledger.amount(account, measure))
    }
  }
}

// Lets one claim speak of both fish and grams.
pub type Measure = fish | grams

pub spec fn Measure.pick(self, fish: Int, grams: Int) -> Int {
  if self is :fish { fish } else { grams }
}

// Whether an account adds to a pen or takes from it.
spec fn Account.sign(self) -> Int {
  if self is :stocked | :gained | :received { 1 } else { -1 }
}

pub spec fn Sum.value(self, measure: Measure) -> Int { measure.pick(@fish.value(), @grams.value()) }

pub spec fn Books.line(self, account: Account) -> Sum {
  match account {
    :stocked => @stocked
    :gained => @gained
    :received => @received
    :sent => @sent
    :dead => @dead
    :harvested => @harvested
  }
}

// P7.
pub spec fn Books.is_balanced(self) -> Bool {
  every measure: Measure {
    @total.value(measure)
      == @stocked.value(measure)
        + @gained.value(measure)
        + @received.value(measure)
        - @sent.value(measure)
        - @dead.value(measure)
        - @harvested.value(measure)
  }
}

spec fn Ledger.amount(self, account: Account, measure: Measure) -> Int {
  running = @running[Int(account)]
  measure.pick(running.fish, running.grams) + amount_in(@set_aside, account, measure)
}

spec fn amount_in(entries: [(Account, Totals)], account: Account, measure: Measure) -> Int {
  entries.sum(entry => if entry.0 == account {
    measure.pick(entry.1.fish, entry.1.grams)
  } else {
    0
  })
}

pub spec fn Ledgers.has(self, name: Str) -> Bool { @by_pen.has(name) }

// All that has been recorded for one pen in one account.
pub spec fn Ledgers.amount(self, name: Str, account: Account, measure: Measure) -> Int {
  claim @has(name) or result == 0

  ledger = @by_pen.get(name) else return 0
  ledger.amount(account, measure)
}

pub spec fn Ledgers.over_all_pens(self, account: Account, measure: Measure) -> Int {
  opaque

  @by_pen.values().sum(ledger => ledger.amount(account, measure))
}

// What came into a pen, less what left it.
pub spec fn Ledgers.balance(self, name: Str, measure: Measure) -> Int {
  opaque

  claim @has(name) or result == 0

  @amount(name, :stocked, measure)
    + @amount(name, :gained, measure)
    + @amount(name, :received, measure)
    - @amount(name, :sent, measure)
    - @amount(name, :dead, measure)
    - @amount(name, :harvested, measure)
}

// The same for the farm, leaving out transfers.
pub spec fn Ledgers.farm_balance(self, measure: Measure) -> Int {
  opaque

  @whole.amount(:stocked, measure)
    + @whole.amount(:gained, measure)
    - @whole.amount(:dead, measure)
    - @whole.amount(:harvested, measure)
}

// What pens have sent, less what pens have received.
pub spec fn Ledgers.in_transit(self, measure: Measure) -> Int {
  opaque

  @whole.amount(:sent, measure) - @whole.amount(:received, measure)
}

// Each of `postings` was added to its pen's account, and the books are otherwise as they were.
pub spec fn Ledgers.has_booked(
  self,
  before: Ledgers,
  postings: [(Str, Account)],
  fish: Int,
  grams: Int,
) -> Bool {
  opaque

  every name: Text {
    every account: Account {
      every measure: Measure {
        @amount(name, account, measure)
          == before.amount(name, account, measure)
            + (if postings.any(posting => posting.0 == name and posting.1 == account) {
              measure.pick(fish, grams)
            } else {
              0
            })
      }
    }
  }
}

internal fn Ledgers.new() -> Ledgers { Ledgers { by_pen: Map(), whole: Ledger() } }

internal fn Ledgers.record(edit self, name: Str, account: Account, amount: Totals) {
  claim every pen: Text { @has(pen) == (pen == name or (old self).has(pen)) }
  claim @has_booked(old self, [(name, account)], amount.fish, amount.grams)

  claim every measure: Measure {
    spec change = account.sign() * measure.pick(amount.fish, amount.grams)
    every pen: Text {
      @balance(pen, measure)
        == (old self).balance(pen, measure) + (if pen == name { change } else { 0 })
    }
  }

  // A transfer changes what's in transit, and any other account changes the farm's balance.
  claim every measure: Measure {
    spec change = account.sign() * measure.pick(amount.fish, amount.grams)
    spec transferred = if account is :received | :sent { change } else { 0 }
    @in_transit(measure) == (old self).in_transit(measure) - transferred
      and @farm_balance(measure) == (old self).farm_balance(measure) + change - transferred
  }

  @by_pen.get_or_insert(name, Ledger()).record(account, amount)
  @whole.record(account, amount)
}

// A pen with nothing recorded has all zeros.
internal fn Ledgers.of_pen(self, name: Str) -> Books { (@by_pen.get(name) else Ledger()).books() }

internal fn Ledgers.of_farm(self) -> Books { @whole.books() }

fn Ledger.new() -> Ledger {
  Ledger { running: [Totals { fish: 0, grams: 0 }; account_count], set_aside: [] }
}

fn Ledger.record(edit self, account: Account, amount: Totals) {
  claim every other: Account {
    every measure: Measure {
      @amount(other, measure)
        == (old self).amount(other, measure)
          + (if other == account { measure.pick(amount.fish, amount.grams) } else { 0 })
    }
  }

  edit running = @running[Int(account)]
  if running.fish.checked_add(amount.fish) is some(fish)
      and running.grams.checked_add(amount.grams) is some(grams) {
    running = Totals { fish, grams }
  } else {
    @set_aside.push((account, running))
    running = amount
  }
}

fn Ledger.books(self) -> Books {
  claim result.is_balanced()
  claim every account: Account {
    every measure: Measure {
      result.line(account).value(measure) == @amount(account, measure)
    }
  }

  stocked = @sum(:stocked)
  gained = @sum(:gained)
  received = @sum(:received)
  sent = @sum(:sent)
  dead = @sum(:dead)
  harvested = @sum(:harvested)
  total = stocked.plus(gained).plus(received).minus(sent).minus(dead).minus(harvested)
  Books { stocked, gained, received, sent, dead, harvested, total }
}

fn Ledger.sum(self, account: Account) -> Sum {
  claim every measure: Measure { result.value(measure) == @amount(account, measure) }

  var sum = Sum.of(@running[Int(account)])
  for at, (owner, amount) in @set_aside {
    invariant every measure: Measure {
      sum.value(measure) + amount_in(@set_aside[at..], account, measure)
        == @amount(account, measure)
    }

    if owner == account { sum = sum.plus(Sum.of(amount)) }
  }

  sum
}

fn Sum.of(amount: Totals) -> Sum {
  Sum { fish: big.Integer.from_int(amount.fish), grams: big.Integer.from_int(amount.grams) }
}

fn Sum.plus(self, other: Sum) -> Sum {
  Sum { fish: @fish.add(other.fish), grams: @grams.add(other.grams) }
}

fn Sum.minus(self, other: Sum) -> Sum {
  Sum { fish: @fish.sub(other.fish), grams: @grams.sub(other.grams) }
}

// Equality (P13), from one account up to a whole farm's ledgers. Where a sum was set aside depends
// on the order of the operations, so only the sums count.

fn Ledger.equals_in_account(self, other: Ledger, account: Account) -> Bool {
  claim result
    == every measure: Measure { @amount(account, measure) == other.amount(account, measure) }

  // Nearly every ledger can be compared without making big numbers.
  if @set_aside.is_empty() and other.set_aside.is_empty() {
    return @running[Int(account)] == other.running[Int(account)]
  }

  ours = @sum(account)
  theirs = other.sum(account)
  proof ours.fish.equals_by_value(theirs.fish)
  proof ours.grams.equals_by_value(theirs.grams)
  ours == theirs
}

Ledger is Equal {
  fn equals(self, other: Self) -> Bool {
    claim result == every account: Account {
      every measure: Measure { @amount(account, measure) == other.amount(account, measure) }
    }

    Account.all.all(account => @equals_in_account(other, account))
  }
}

// The whole farm's ledger follows from the pens', so it isn't compared.
Ledgers is Equal {
  fn equals(self, other: Self) -> Bool {
    claim result
      == (every name: Text { @has(name) == other.has(name) } and @agrees_on_every_pen(other))

    // The claim goes by names, and the Map compares the ledgers that they stand for.
    prove every name, ledger in @by_pen {
      every account: Account {
        every measure: Measure {
          @amount(name, account, measure) == ledger.amount(account, measure)
        }
      }
    }

    @by_pen == other.by_pen
  }
}

// Each pen has the same sums in both. One that's absent counts as all zeros.
pub spec fn Ledgers.agrees_on_every_pen(self, other: Ledgers) -> Bool {
  every name: Text {
    every account: Account {
      every measure: Measure {
        @amount(name, account, measure) == other.amount(name, account, measure)
      }
    }
  }
}

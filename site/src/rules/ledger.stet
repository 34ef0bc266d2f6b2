// Where every kilogram is. The streets, the trucks and the weighbridge each keep their own count,
// and no other file can write any of them.
import ./town { Crew, Street }

pub const capacity_kg = 10_000

pub data Ticket { crew: Crew, at: Int, kg: Int }

pub type Ledger {
  pub readonly by_street: List<Int>,
  pub readonly by_truck: List<Int>,
  pub readonly tickets: List<Ticket>,
}
  // Weight collected always equals weight aboard plus weight tipped.
  claim @by_street.sum() == @by_truck.sum() + @tickets.sum(ticket => ticket.kg)
  // No truck is overloaded, or tips what it never had.
  claim every load in @by_truck { 0 <= load <= capacity_kg }
  claim @by_street.size == Street.all.size and @by_truck.size == Crew.all.size
  claim @tickets.sorted((one, other) => order_of(one) < order_of(other))

fn order_of(ticket: Ticket) -> (Int, Int, Int) { (ticket.at, Int(ticket.crew), ticket.kg) }

pub fn Ledger.new() -> Ledger {
  Ledger {
    by_street: List.filled(Street.all.size, 0),
    by_truck: List.filled(Crew.all.size, 0),
    tickets: [],
  }
}

pub fn Ledger.load(self, crew: Crew) -> Int { @by_truck[Int(crew)] }

pub fn Ledger.collected_from(self, street: Street) -> Int { @by_street[Int(street)] }

pub data Totals { collected: Int, aboard: Int, tipped: Int }

// These are the figures on the wall. None of them is worked out from the other two.
pub fn Ledger.totals(self) -> Totals {
  claim result.collected == result.aboard + result.tipped

  Totals {
    collected: @by_street.sum(),
    aboard: @by_truck.sum(),
    tipped: @tickets.sum(ticket => ticket.kg),
  }
}

pub fn Ledger.lift(edit self, crew: Crew, street: Street, kg: Int) {
  // The first is checked as the page or a test runs, and the second makes each caller prove it.
  require 0 <= kg <= capacity_kg - @load(crew)
  proved require 0 <= kg <= capacity_kg - @load(crew)
  claim @load(crew) == old @load(crew) + kg
  claim every other: Crew { other == crew or @load(other) == (old self).load(other) }
  claim @collected_from(street) == old @collected_from(street) + kg
  claim every account: Account {
    @balance(account)
      == (old self).balance(account) + if account == :kg_from(street) { kg } else { 0 }
  }

  @by_street[Int(street)] += kg
  @by_truck[Int(crew)] += kg
}

pub fn Ledger.tip(edit self, crew: Crew, at: Int) {
  claim @load(crew) == 0
  claim every other: Crew { other == crew or @load(other) == (old self).load(other) }
  claim is_permutation(@tickets, old @tickets + [Ticket { crew, at, kg: old @load(crew) }])
  claim every account: Account {
    @balance(account)
      == (old self).balance(account)
        + Int(account == :copies_of(Ticket { crew, at, kg: old @load(crew) }))
  }

  @tickets.push(Ticket { crew, at, kg: @by_truck[Int(crew)] })
  @by_truck[Int(crew)] = 0

  // The crews are run one after another, so their tickets don't arrive in order of time.
  @tickets.sort_by(ticket => order_of(ticket))
}

// To a proof, the streets' weights and the tickets are numbers that each crew adds to, so the order
// in which the crews are run can't matter.
pub type Account = kg_from(Street) | copies_of(Ticket)

pub spec fn Ledger.balance(self, account: Account) -> Int {
  match account {
    :kg_from(street) => @by_street[Int(street)]
    :copies_of(ticket) => @tickets.count_of(ticket)
  }
}

pub proof fn loads_and_balances_are_all(one: Ledger, other: Ledger) {
  require every crew: Crew { one.load(crew) == other.load(crew) }
  require every account: Account { one.balance(account) == other.balance(account) }
  claim identical(one, other)

  prove every i, street in Street.all {
    Int(street) == i and one.balance(:kg_from(street)) == other.balance(:kg_from(street))
  }

  prove every ticket: Ticket {
    one.tickets.count_of(ticket) == other.tickets.count_of(ticket)
  } by {
    prove one.balance(:copies_of(ticket)) == other.balance(:copies_of(ticket))
  }
}

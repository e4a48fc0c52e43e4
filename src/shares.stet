// Works out each co-heir's part of a title.
import big { Nat }
import ./family { PersonId }
import ./routes { Routes }

// A fraction in its lowest terms. A share can be halved in every generation, so no Int would do.
pub type Share { numerator: Nat, denominator: Nat }

Share is Shown {
  fn text(self) -> Text { "{@numerator}/{@denominator}" }
}

fn Share.new(numerator: Nat, denominator: Nat) -> Share {
  common = numerator.gcd(denominator)
  Share { numerator: divide(numerator, common), denominator: divide(denominator, common) }
}

fn divide(number: Nat, divisor: Nat) -> Nat {
  number.div_rem(divisor)?.quotient else panic("a share's denominator isn't zero")
}

fn Share.whole() -> Share { Share(Nat.from_u64(1), Nat.from_u64(1)) }

fn Share.split(self, ways: Size) -> Share {
  Share(@numerator, @denominator.mul(Nat.from_u64(u64(ways))))
}

fn Share.plus(self, other: Share) -> Share {
  numerator = @numerator.mul(other.denominator).add(other.numerator.mul(@denominator))
  Share(numerator, @denominator.mul(other.denominator))
}

// Returns the share of each heir at the end of a route. Sisters' branches get equal parts, however
// many heirs each has, and someone who is reached by several routes gets the sum.
pub fn of_heirs(routes: Routes) -> Map<PersonId, Share> {
  var shares = Map<PersonId, Share>()
  for person, next in routes {
    if shares.is_empty() { shares[person] = Share.whole() }  // The first heads the branch.
    if next.is_empty() { continue }

    share = shares.swap_remove(person) else panic("parents come before their children")
    part = share.split(next.size)
    for child in next {
      shares[child] = if shares.get(child) is some(earlier) { earlier.plus(part) } else { part }
    }
  }

  shares
}

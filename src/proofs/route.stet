// Why `shortest` is right. A route reaches a target when its scale is a multiple of the target's
// denominator in lowest terms. `splits_needed` of that denominator falls by at most one with any
// split, and by one with the split that `best_split` picks.
part of route

// How many times the prime divides n.
spec fn times(n: Int, prime: Int) -> Int {
  claim result >= 0
  decreases n

  if n >= 1 and prime >= 2 and n % prime == 0 { 1 + times(n / prime, prime) } else { 0 }
}

// Each 3 takes a split of its own, while a 2 and a 5 can share one.
spec fn splits_needed(denominator: Int) -> Int {
  times(denominator, 3) + max(times(denominator, 2), times(denominator, 5))
}

spec fn is_split_prime(n: Int) -> Bool { n == 2 or n == 3 or n == 5 }

proof fn other_primes_stay(n: Int, removed: Int, other: Int) {
  require n >= 1, is_split_prime(removed), is_split_prime(other), removed != other
  claim times(n * removed, other) == times(n, other)
  decreases n

  if n % other == 0 { other_primes_stay(n / other, removed, other) }
}

proof fn removing_a_prime(n: Int, prime: Int) {
  require 1 <= n <= Int.max_value(), is_split_prime(prime)
  claim times(without(n, prime), 2)
    == if prime == 2 { max(times(n, 2) - 1, 0) } else { times(n, 2) }
  claim times(without(n, prime), 3)
    == if prime == 3 { max(times(n, 3) - 1, 0) } else { times(n, 3) }
  claim times(without(n, prime), 5)
    == if prime == 5 { max(times(n, 5) - 1, 0) } else { times(n, 5) }

  // Taking out one prime leaves the counts of the other two alone.
  if n % prime == 0 {
    if prime != 2 { other_primes_stay(n / prime, prime, 2) }
    if prime != 3 { other_primes_stay(n / prime, prime, 3) }
    if prime != 5 { other_primes_stay(n / prime, prime, 5) }
  }
}

proof fn any_split_saves_at_most_one(denominator: Int, split: Split) {
  require 1 <= denominator <= Int.max_value()
  claim splits_needed(left_after(denominator, split)) >= splits_needed(denominator) - 1

  removing_a_prime(denominator, 2)
  removing_a_prime(denominator, 3)
  removing_a_prime(denominator, 5)
  removing_a_prime(without(denominator, 2), 5)
}

proof fn best_split_saves_one(denominator: Int, offer: Offer, split: Split) {
  require 1 <= denominator <= Int.max_value(), best_split(denominator, offer) == split
  claim splits_needed(left_after(denominator, split)) < splits_needed(denominator)

  removing_a_prime(denominator, 2)
  removing_a_prime(without(denominator, 2), 5)
}

proof fn prime_cancels(n: Int, prime: Int, scale: Int) {
  require 1 <= n <= Int.max_value(), is_split_prime(prime), scale >= 1
  claim (scale * prime % n == 0) == (scale % without(n, prime) == 0)

  // A prime either divides n, and cancels on both sides, or shares nothing with it.
  if n % prime == 0 {
    fraction.common_factor_cancels(scale, n / prime, prime)
  } else {
    fraction.coprime_factor_cancels(prime, n, scale)
  }
}

proof fn split_takes_out_its_factors(denominator: Int, split: Split, scale: Int) {
  require 1 <= denominator <= Int.max_value(), scale >= 1
  claim (scale * split.parts % denominator == 0) == (scale % left_after(denominator, split) == 0)

  if split is :ten {
    prime_cancels(denominator, 2, scale * 5)
    prime_cancels(without(denominator, 2), 5, scale)
  } else {
    prime_cancels(denominator, split.parts, scale)
  }
}

proof fn takes_enough_splits(denominator: Int, route: [Split]) {
  require 1 <= denominator <= Int.max_value(), scale_of(route) % denominator == 0
  claim route.size >= splits_needed(denominator)

  if route.last() is some(last) {
    split_takes_out_its_factors(denominator, last, scale_of(route[..route.size - 1]))
    takes_enough_splits(left_after(denominator, last), route[..route.size - 1])
    any_split_saves_at_most_one(denominator, last)
  }
}

proof fn dead_ends_are_final(denominator: Int, offer: Offer, route: [Split]) {
  require 1 <= denominator <= Int.max_value()
  claim if is_offered(route, offer) and scale_of(route) % denominator == 0 and denominator > 1 {
    best_split(denominator, offer) is some(split)
      and scale_of(route) % left_after(denominator, split) == 0
  }

  if route.last() is some(last) {
    split_takes_out_its_factors(denominator, last, scale_of(route[..route.size - 1]))
    dead_ends_are_final(denominator, offer, route[..route.size - 1])
  }
}

pub proof fn only_the_denominator_matters(target: Fraction, route: [Split]) {
  claim reaches(route, target) == (scale_of(route) % target.lowest_terms().denominator == 0)

  spec lowest = target.lowest_terms()
  fraction.equivalent_forms_need_one_scale(target, lowest, scale_of(route))
  fraction.coprime_factor_cancels(lowest.numerator, lowest.denominator, scale_of(route))
}

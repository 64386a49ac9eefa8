// The fewest splits that put a tick on a target. A route is a list of splits, each made in the
// segment that holds the target.
part proofs/route

import ./fraction { Fraction }
import ./split { Offer, Split, scale_of }

// The route ends with a tick on the target, which is then a whole number of steps from 0.
pub spec fn reaches(route: [Split], target: Fraction) -> Bool {
  target.numerator * scale_of(route) % target.denominator == 0
}

pub spec fn is_offered(route: [Split], offer: Offer) -> Bool {
  every split in route { offer.has(split) }
}

pub spec fn can_be_reached(target: Fraction, offer: Offer) -> Bool {
  any route: List<Split> { is_offered(route, offer) and reaches(route, target) }
}

// The answer is a route that works, if any does, and no other that works is shorter.
pub spec fn is_shortest(answer: List<Split>?, target: Fraction, offer: Offer) -> Bool {
  (answer is none or answer is some(best) and is_offered(best, offer) and reaches(best, target))
    and every other: List<Split> {
      if is_offered(other, offer) and reaches(other, target) {
        answer is some(best) and best.size <= other.size
      }
    }
}

// Returns none if the target can't be reached.
pub fn shortest(target: Fraction, offer: Offer) -> List<Split>? {
  claim is_shortest(result, target, offer)

  denominator = target.lowest_terms().denominator

  // Any route that works takes at least as many splits as `route_for` does.
  prove every other: List<Split> {
    if reaches(other, target) {
      scale_of(other) % denominator == 0 and other.size >= splits_needed(denominator)
    }
  } by {
    only_the_denominator_matters(target, other)
    takes_enough_splits(denominator, other)
  }

  route_for(denominator, offer)
}

// Each split takes its factors out of the denominator, and the target is reached when none are
// left.
fn route_for(denominator: Int, offer: Offer) -> List<Split>? {
  require denominator >= 1
  claim if result is some(route) {
    is_offered(route, offer)
      and scale_of(route) % denominator == 0
      and route.size <= splits_needed(denominator)
  }

  claim every other: List<Split> {
    if result is none and is_offered(other, offer) { scale_of(other) % denominator != 0 }
  } by {
    dead_ends_are_final(denominator, offer, other)
  }

  if denominator == 1 { return [] }
  split = try best_split(denominator, offer)
  var route = try route_for(left_after(denominator, split), offer)
  proof best_split_saves_one(denominator, offer, split)
  proof split_takes_out_its_factors(denominator, split, scale_of(route))
  route.push(split)
  route
}

// Returns none if no split on offer shares a factor with the denominator.
fn best_split(denominator: Int, offer: Offer) -> Split? {
  if offer is :tens_only {
    return if denominator % 2 == 0 or denominator % 5 == 0 { :ten } else { none }
  }

  // Ten comes first, since it takes out two factors at once.
  if denominator % 10 == 0 { return :ten }
  if denominator % 5 == 0 { return :five }
  if denominator % 3 == 0 { return :three }
  if denominator % 2 == 0 { :two } else { none }
}

// Returns the denominator without the factors that it shares with the split.
fn left_after(denominator: Int, split: Split) -> Int {
  match split {
    :two => without(denominator, 2)
    :three => without(denominator, 3)
    :five => without(denominator, 5)
    :ten => without(without(denominator, 2), 5)
  }
}

fn without(n: Int, prime: Int) -> Int {
  require prime >= 2

  if n % prime == 0 { n / prime } else { n }
}

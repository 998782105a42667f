// The garden's guarantee, and what's owed when it isn't met. The page uses this too, so that a
// buyer sees their shortfall as they type.

pub const max_seeds = 10_000_000

// How many other nurseries have to report on a batch before a claim on it can be decided.
pub const reports_needed = 2

// The percentage of a batch's seeds that the garden guarantees will come up.
pub type Guarantee = Int where 1 <= it <= 100, "Enter a whole percentage from 1 to 100."

pub type Seeds = Int where 1 <= it <= max_seeds, "Enter a number of seeds from 1 to 10,000,000."
pub type Seedlings = Int where 0 <= it <= max_seeds, "Enter a number from 0 to 10,000,000."

// How much of a shortfall the garden replaces.
pub type Award = full | half

// The fewest seedlings that meet the guarantee.
pub fn guaranteed(seeds: Seeds, guarantee: Guarantee) -> Seeds {
  claim result * 100 >= seeds * guarantee and (result - 1) * 100 < seeds * guarantee
  claim result <= seeds

  (seeds * guarantee).ceil_div(100)
}

// How many more seedlings it would have taken to meet the guarantee.
pub fn shortfall(seeds: Seeds, guarantee: Guarantee, seedlings: Seedlings) -> Seedlings {
  claim (result > 0) == (seedlings * 100 < seeds * guarantee)
  claim (seedlings + result) * 100 >= seeds * guarantee
  claim if result > 0 { (seedlings + result - 1) * 100 < seeds * guarantee }

  max(0, guaranteed(seeds, guarantee) - seedlings)
}

pub fn seeds_owed(missing: Seedlings, award: Award) -> Seedlings {
  claim if award is :full { result == missing } else { missing <= 2 * result <= missing + 1 }

  // The garden never owes more than is missing, and a buyer who is short never gets nothing.
  claim result <= missing
  claim if missing > 0 { result > 0 }

  match award {
    :full => missing
    :half => missing.ceil_div(2)
  }
}

// An advance is the least that a verdict could grant.
pub fn seeds_in_advance(missing: Seedlings) -> Seedlings { seeds_owed(missing, :half) }

// How far a count can be raised once this many seeds have been sent in advance.
pub fn highest_count(seeds: Seeds, guarantee: Guarantee, advance: Seedlings) -> Int {
  guaranteed(seeds, guarantee) - advance
}

// A count leaves a shortfall that covers the advance exactly when it's no higher than that.
pub proof fn the_highest_count_is_exact(
  seeds: Seeds,
  guarantee: Guarantee,
  advance: Seeds,
  count: Seedlings,
) {
  claim (count <= highest_count(seeds, guarantee, advance))
    == (advance <= shortfall(seeds, guarantee, count))
}

// An advance can be more than the grant, if the count was corrected upward after it was sent.
pub fn left_to_send(granted: Seedlings, advance: Seedlings) -> Seedlings {
  claim advance + result == max(granted, advance)

  if advance < granted { granted - advance } else { 0 }
}

expect guaranteed(1_000, 85) == 850
expect guaranteed(1_001, 85) == 851
expect shortfall(1_000, 85, 849) == 1
expect shortfall(1_000, 85, each(850, 1_000)) == 0
expect shortfall(max_seeds, 100, 0) == max_seeds
expect seeds_owed(151, :full) == 151
expect seeds_owed(151, :half) == 76

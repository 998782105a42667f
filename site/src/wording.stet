// How figures are put into words.

pub fn seed_count(seeds: Int) -> Text { seeds.with_noun("seed", "seeds") }

expect seed_count(1) == "1 seed"
expect seed_count(12_000) == "12,000 seeds"

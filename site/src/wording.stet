// How figures are put into words.
import locale
import ../../share/counting { Day, date_of }
import ../../share/guarantee { Seedlings, highest_count }
import ../../src/delivery { Reason }
import ../../src/shown { Figures, ShownAdvance, ShownDelivery }

pub fn seed_count(seeds: Int) -> Text { seeds.with_noun("seed", "seeds") }

pub fn seedling_count(seedlings: Int) -> Text { seedlings.with_noun("seedling", "seedlings") }

pub fn advance_text(advance: ShownAdvance) -> Text { "{seed_count(advance.seeds)} sent in advance" }

// As in "no higher than 425".
pub fn count_limit(figures: Figures, advance: Seedlings) -> Text {
  "no higher than {highest_count(figures.seeds, figures.guarantee, advance).with_commas()}"
}

pub fn day_text(day: Day) -> Text { locale.date(date_of(day)) }

// The share that came up, in tenths of a percent. It's rounded down, so that a result which is just
// under the guarantee never looks as if it met it.
pub fn per_mille(seedlings: Int?, seeds: Int) -> Int? {
  if seeds <= 0 { return none }
  (try seedlings) * 1_000 / seeds
}

pub fn share(seedlings: Int?, seeds: Int) -> Text { percent(per_mille(seedlings, seeds)) }

pub fn percent(tenths: Int?) -> Text {
  if tenths is some(known) { "{known / 10}.{known % 10}%" } else { "–" }
}

// Those that have been granted, and not yet sent.
pub fn seeds_still_owed(deliveries: [ShownDelivery]) -> Int { deliveries.sum(it => it.owed) }

pub table reason_text(reason: Reason) -> Str {
  :recount        => "Please count again."
  :too_early      => "It's too early to count."
  :wrong_delivery => "This may be another batch's count."
  :call_us        => "Please get in touch with the garden."
}

expect share(8_499, 10_000) == "84.9%"
expect share(0, 10) == "0.0%"
expect share(0, 0) == "–"
expect seed_count(1) == "1 seed"
expect seed_count(12_000) == "12,000 seeds"

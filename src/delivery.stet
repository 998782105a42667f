// One nursery's share of one batch, and the steps that it goes through. Who may take each step is
// up to access.stet.
import calls
import json { Json }
import time
import ../share/counting { Day, Window, in_words, max_days_ahead }
import ../share/guarantee
import ../share/guarantee {
  Award, Guarantee, Seedlings, Seeds, left_to_send, seeds_in_advance, seeds_owed,
}

// A nursery has one delivery of each batch, so these two ids identify it.
pub data DeliveryId { batch: Text, nursery: Text }

// The same, as the store has it. The batch comes first, so that a batch's rows are together.
pub type DeliveryKey = (Text, Text)

pub fn DeliveryId.key(self) -> DeliveryKey { (@batch, @nursery) }

pub fn DeliveryId.new(key: DeliveryKey) -> DeliveryId {
  DeliveryId { batch: key.0, nursery: key.1 }
}

// `seeds` is how many replacements are granted, including any that were sent in advance.
pub data Verdict { award: Award, seeds: Seeds, confirmed_at: Moment }

// Replacements that were sent before the verdict.
pub data Advance { seeds: Seeds, sent_at: Moment }

// `guarantee` is the batch's, and is kept here so that a row says all that's owed on it.
pub data Delivery {
  sent_on: time.Date,
  seeds: Seeds,
  guarantee: Guarantee,
  seedlings: Seedlings? = none,
  claimed_at: Moment? = none,
  verdict: Verdict? = none,
  replaced_at: Moment? = none,  // when staff marked what was owed as sent
  revision: Int = 0,            // `State.save_delivery` sets this.
  window: Window? = none,       // It's none if the batch has no counting days.
  // The last day that a manager gave it, which outlasts a correction.
  extended_to: Day? = none,
  advance: Advance? = none,  // This outlasts the claim that it was sent on.
}
  where (seedlings else 0) <= seeds,
    replaced_at is none or verdict is not none,
    claimed_at is none or (seedlings is some(count) and count * 100 < seeds * guarantee),
    verdict is none or claimed_at is not none,
    // With one replacement fewer, the buyer would still be below the guarantee.
    verdict is none or ((seedlings else 0) + (verdict?.seeds else 0) - 1) * 100 < seeds * guarantee,
    advance is none
      or (seedlings is some(count)
        and (count + (advance?.seeds else 0) - 1) * 100 < seeds * guarantee)

// These follow from the `where`, so this fails if that's ever loosened.
pub proof fn every_delivery_is_sound(saved: Delivery) {
  claim if saved.seedlings is some(count) { count <= saved.seeds }
  claim if saved.claimed_at is not none { saved.shortfall() > 0 }
  claim if saved.verdict is some(verdict) { verdict.seeds <= saved.shortfall() }
  claim if saved.advance is some(advance) { advance.seeds <= saved.shortfall() }
}

// The two lots together are never more than the shortfall, nor less than was granted.
pub proof fn both_lots_are_within_the_shortfall(saved: Delivery) {
  require saved.replaced_at is none

  spec both = (saved.advance?.seeds else 0) + saved.owed()
  claim (saved.verdict?.seeds else 0) <= both <= saved.shortfall()
}

// This is 0 until there's a count.
pub fn Delivery.shortfall(self) -> Seedlings {
  claim result
    == if @seedlings is some(count) { guarantee.shortfall(@seeds, @guarantee, count) } else { 0 }

  guarantee.shortfall(@seeds, @guarantee, @seedlings else return 0)
}

// The seeds that have been granted, and not yet sent.
pub fn Delivery.owed(self) -> Seedlings {
  if @replaced_at is not none { return 0 }
  left_to_send(@verdict?.seeds else 0, @advance?.seeds else 0)
}

// Whether all that a verdict granted has been sent, in advance or afterward.
pub fn Delivery.is_replaced(self) -> Bool { @verdict is not none and @owed() == 0 }

// Otherwise the garden could make a shortfall disappear, or tilt someone else's comparison.
pub fn Delivery.check_not_counted(self) {
  if @seedlings is none { return }
  if @advance is none and @verdict is none {
    fail calls.invalid(
      "The nursery has reported its count. To change this, ask them to take it back."
    )
  }

  lot = if @advance is none { "replacements were granted" } else { "seeds were sent in advance" }
  fail calls.invalid(
    "The nursery has reported its count, and {lot}, so this delivery can't be corrected or removed."
  )
}

pub fn Delivery.with_count(self, seedlings: Seedlings?, today: Day) -> Delivery {
  // The days refuse nothing from the first through the last, and an advance refuses only what would
  // leave a shortfall that's less than it.
  claim succeeds
    == (@claimed_at is none
      and (seedlings else 0) <= @seeds
      and (if @window is some(days) { days.first_day <= today <= days.last_day })
      and (if @advance is some(sent) {
        seedlings is some(count) and sent.seeds <= guarantee.shortfall(@seeds, @guarantee, count)
      }))

  // This comes first, so that nobody withdraws a claim for a count that they then can't change.
  if @window is some(window) { check_open(window, today) }

  if @verdict is not none {
    fail calls.invalid("Replacements were granted on this count, so it can't change.")
  }

  if @claimed_at is not none {
    fail calls.invalid("Withdraw your claim before you change its count.")
  }

  if (seedlings else 0) > @seeds {
    fail calls.invalid(
      "Only {@seeds.with_noun("seed was", "seeds were")} sent, so no more can have come up."
    )
  }

  if @advance is some(advance) { @check_covers(advance, seedlings) }
  Delivery { ..self, seedlings }
}

// Replacements never exceed the shortfall, and those that have gone can't be called back.
fn Delivery.check_covers(self, advance: Advance, seedlings: Seedlings?) {
  count = seedlings else fail calls.invalid(
    "Seeds were sent in advance, so this count can be corrected but not taken back."
  )
  most = guarantee.highest_count(@seeds, @guarantee, advance.seeds)
  if count > most {
    fail calls.invalid(
      "A count above {most.with_commas()} would leave a shortfall of less than the {advance.seeds.with_noun("seed", "seeds")} sent in advance. If more came up, please get in touch with the garden."
    )
  }
}

fn check_open(window: Window, today: Day) {
  match counting.timing(window, today) {
    :early =>
      fail calls.invalid("It's too early to count. The first day is {in_words(window.first_day)}.")
    :over => fail calls.invalid("The last day to count was {in_words(window.last_day)}.")
    :open => {}
  }
}

pub fn Delivery.with_more_time(self, last_day: Day, today: Day) -> Delivery {
  claim succeeds
    == (@window is some(days)
      and @verdict is none
      and last_day > days.last_day
      and today <= last_day <= today + 60)

  window = @window
    else fail calls.invalid("This batch has no counting days, so there's no last day to move.")
  if @verdict is not none {
    fail calls.invalid("This claim has been confirmed, so its count can't be given more time.")
  }

  latest = today + max_days_ahead
  if last_day < today or last_day > latest {
    fail calls.invalid(
      "Choose a day from {in_words(today)} to {in_words(latest)}.",
      field: "last_day",
    )
  }

  if last_day <= window.last_day {
    fail calls.invalid(
      "The last day is already {in_words(window.last_day)}. Choose a later one.",
      field: "last_day",
    )
  }

  Delivery { ..self, window: Window { ..window, last_day }, extended_to: last_day }
}

pub fn Delivery.with_claim(self, now: Moment) -> Delivery {
  // Every count that's below the guaranteed share can be claimed for, once, and no other can.
  claim succeeds
    == (@claimed_at is none and @seedlings is some(count) and count * 100 < @seeds * @guarantee)

  if @claimed_at is not none {
    fail calls.invalid("Replacements have already been claimed for this delivery.")
  }

  if @seedlings is none { fail calls.invalid("Report your count before you claim.") }
  if @shortfall() == 0 {
    fail calls.invalid("This delivery met the guarantee, so there's nothing to claim.")
  }

  Delivery { ..self, claimed_at: now }
}

pub fn Delivery.without_claim(self) -> Delivery {
  @check_claim_is_open()
  Delivery { ..self, claimed_at: none }
}

pub fn Delivery.with_advance(self, now: Moment) -> Delivery {
  claim succeeds == (@claimed_at is not none and @verdict is none and @advance is none)

  // It changes nothing else, so one history entry tells the whole of it.
  claim if succeeds {
    result.advance?.sent_at == now
      and identical(result, Delivery { ..self, advance: result.advance })
  }

  @check_claim_is_open()
  if @advance is not none {
    fail calls.invalid("Seeds have already been sent in advance for this delivery.")
  }

  Delivery { ..self, advance: Advance { seeds: seeds_in_advance(@shortfall()), sent_at: now } }
}

pub fn Delivery.with_verdict(self, award: Award, now: Moment) -> Delivery {
  claim succeeds == (@claimed_at is not none and @verdict is none)
  claim if succeeds {
    result.verdict is some(it) and it.award == award and it.seeds == seeds_owed(@shortfall(), award)
  }

  @check_claim_is_open()
  verdict = Verdict { award, seeds: seeds_owed(@shortfall(), award), confirmed_at: now }
  Delivery { ..self, verdict }
}

// Every replacement is needed: with one fewer, the buyer would still be below the guarantee.
pub proof fn no_seed_is_granted_beyond_the_guarantee(claimed: Delivery, award: Award) {
  require claimed.claimed_at is not none

  spec granted = seeds_owed(claimed.shortfall(), award)
  claim granted > 0
    and ((claimed.seedlings else 0) + granted - 1) * 100 < claimed.seeds * claimed.guarantee
}

// An advance leaves the rest of its row alone, including the count that other nurseries are
// compared with, and either award then grants what it would have.
pub proof fn an_advance_changes_no_verdict(
  claimed: Delivery,
  award: Award,
  at: Moment,
  later: Moment,
) {
  claim if claimed.with_advance(at) returns advanced {
    claimed == Delivery { ..advanced, advance: none }
      and (if advanced.with_verdict(award, later) returns one
          and claimed.with_verdict(award, later) returns other {
            one.verdict == other.verdict
          })
  }
}

pub fn Delivery.with_replacements_sent(self, now: Moment) -> Delivery {
  if @verdict is none {
    fail calls.invalid("No replacements have been granted for this delivery.")
  }

  if @is_replaced() {
    fail calls.invalid("These replacements have already been sent.")
  }

  Delivery { ..self, replaced_at: now }
}

pub fn Delivery.check_claim_is_open(self) {
  if @verdict is not none { fail calls.invalid("This claim has already been confirmed.") }
  if @claimed_at is none {
    fail calls.invalid("There's no open claim. It may have been withdrawn or sent back.")
  }
}

pub type Note = Text where it.char_count() <= 500, "Keep the note to 500 characters."

// Why a manager sent a claim back. It isn't free text, which could mention another nursery.
pub type Reason = recount | too_early | wrong_delivery | call_us

// What someone did to a delivery. The nursery's buyers can read these.
pub type Step =
  | recorded(seeds: Seeds, sent_on: time.Date)
  | corrected(seeds: Seeds, sent_on: time.Date)
  | removed
  | counted(seedlings: Seedlings)
  | count_taken_back
  | claimed(note: Note)
  | withdrawn
  | sent_back(reason: Reason)
  | confirmed(award: Award)
  | replaced
  | extended(last_day: Day)
  | advanced(seeds: Seeds)

pub Step is Json

// The seeds and the date that a step gave its delivery, if it did.
pub fn Step.sending(self) -> (Seeds, time.Date)? {
  match self {
    :recorded(seeds, sent_on) | :corrected(seeds, sent_on) => (seeds, sent_on)
    else => none
  }
}

// The user's `name` and the delivery's `guarantee` are as they were just after the step. Entries
// from before those were saved have neither.
pub data Event {
  at: Moment,
  user_id: Text,
  step: Step,
  name: Text? = none,
  guarantee: Guarantee? = none,
}

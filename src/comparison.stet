// Seed or nursery? If a batch did poorly in the other nurseries too, the seed is to blame, and the
// whole shortfall is replaced. If it did well there, half is.
import ../share/guarantee { Award, Guarantee, Seedlings, Seeds, reports_needed }

// One nursery's result with a batch.
pub data Report { nursery_id: Text, seeds: Seeds, seedlings: Seedlings }

// The combined results of a batch's other nurseries. `award` is none while there are too few.
pub data Comparison { reports: Int, seeds: Int, seedlings: Int, award: Award? }

// `reports` has all of a batch's reports, and at most one from each nursery.
pub fn compare(claimant_id: Str, guarantee: Guarantee, reports: [Report]) -> Comparison {
  spec theirs = reports.filter(it => it.nursery_id != claimant_id)
  claim result.reports == theirs.size
  claim result.seeds == theirs.sum(it => it.seeds)
  claim result.seedlings == theirs.sum(it => it.seedlings)
  claim (result.award is none) == (theirs.size < 2)
  claim if result.award is some(award) {
    (award is :full) == (result.seedlings * 100 < result.seeds * guarantee)
  }

  others = reports.filter(it => it.nursery_id != claimant_id)
  (seeds, seedlings) = (others.sum(it => it.seeds), others.sum(it => it.seedlings))
  award: Award? = if others.size < reports_needed {
    none
  } else if seedlings * 100 < seeds * guarantee {
    :full
  } else {
    :half
  }

  Comparison { reports: others.size, seeds, seedlings, award }
}

// Whether some counts of the seeds that are still to be counted would give the other award. The
// likeliest to are that all of them come up, or that none do.
pub fn Comparison.could_change(self, guarantee: Guarantee, seeds_to_come: Int) -> Bool {
  needed = (@seeds + seeds_to_come) * guarantee
  match @award else return false {
    :full => (@seedlings + seeds_to_come) * 100 >= needed
    :half => @seedlings * 100 < needed
  }
}

// However badly a buyer's own seed did, that can't earn them a better award, or an earlier one.
pub proof fn own_result_is_left_out(
  earlier: [Report],
  own: Report,
  later: [Report],
  guarantee: Guarantee,
) {
  require earlier.size + later.size < Size.max_items()
  claim compare(own.nursery_id, guarantee, earlier + [own] + later)
    == compare(own.nursery_id, guarantee, earlier + later)
}

// A buyer isn't left with half when every other nursery fell short too, and the garden doesn't
// replace in full when none did.
pub proof fn unanimous_reports_decide(claimant_id: Str, guarantee: Guarantee, reports: [Report]) {
  spec others = reports.filter(it => it.nursery_id != claimant_id)
  spec award = compare(claimant_id, guarantee, reports).award
  claim if others.all(it => it.seedlings * 100 < it.seeds * guarantee) { award != some(:half) }
  claim if others.all(it => it.seedlings * 100 >= it.seeds * guarantee) { award != some(:full) }

  shares_add_up(others, guarantee)
}

// The warning is given exactly when some count, of some or all of those seeds, would give the other
// award. `now` is what `compare` returned.
pub proof fn warns_of_every_change_and_no_other(
  now: Comparison,
  guarantee: Guarantee,
  seeds_to_come: Int,
  seeds: Int,
  seedlings: Int,
) {
  require now.award == some(award_for(now.seeds, now.seedlings, guarantee))
  require 0 <= seedlings <= seeds <= seeds_to_come
  claim if now.could_change(guarantee, seeds_to_come) returns is_warned {
    if is_warned {
      now.award != some(award_for(now.seeds + seeds_to_come, now.seedlings, guarantee))
        or now.award
          != some(award_for(now.seeds + seeds_to_come, now.seedlings + seeds_to_come, guarantee))
    } else {
      now.award == some(award_for(now.seeds + seeds, now.seedlings + seedlings, guarantee))
    }
  }
}

spec fn award_for(seeds: Int, seedlings: Int, guarantee: Guarantee) -> Award {
  if seedlings * 100 < seeds * guarantee { :full } else { :half }
}

// What's true of each report's share is true of their combined share.
proof fn shares_add_up(reports: [Report], guarantee: Guarantee) {
  spec came_up = reports.sum(it => it.seedlings) * 100
  spec promised = reports.sum(it => it.seeds) * guarantee
  claim if reports.all(it => it.seedlings * 100 < it.seeds * guarantee) {
    came_up + reports.size <= promised
  }

  claim if reports.all(it => it.seedlings * 100 >= it.seeds * guarantee) { came_up >= promised }

  if reports.size > 0 { shares_add_up(reports[1..], guarantee) }
}

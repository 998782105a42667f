// A claim beside the batch's other results, which only the garden's staff see.
import calls
import widgets/dialog
import ../../share/counting { Timing }
import ../../share/guarantee { Award, left_to_send, reports_needed, seeds_owed }
import ../../src/shown { ShownDelivery }
import ../../src/verdicts { ChangedReport, Count, Proposal, Review }
import ./advance { AdvanceButton }
import ./send_back { SendBackButton }
import ./share_chart { Bar, ShareChart }
import ./wording { seed_count, share }

const could_change = "Counts still to come could change this."

pub view ClaimReview(delivery: ShownDelivery, timing: Timing, review: Review, is_manager: Bool) {
  live others = review.proposal.others

  if @others.award is some(award) {
    <h2>
      "Proposed: {award.name} replacement, {seed_count(seeds_owed(delivery.shortfall, award))}{what_is_left(delivery, award)}"
    </h2>
    <p class="reason">{reason(review.proposal, award)}</p>
    <p>"Seeds still to be counted at the other nurseries: {review.seeds_to_come.with_commas()}"</p>
    if review.proposal.could_change { <p class="alert warning">{could_change}</p> }
  } else {
    <h2>"This claim is waiting for other reports"</h2>
    <p class="reason">
      "Reports from other nurseries so far: {@others.reports} of the {reports_needed} that it needs. "
      <a href="/batches/{delivery.figures.id.batch}">"See who hasn't counted"</a>
    </p>
  }
  <ComparisonChart delivery={delivery} review={review}/>
  if is_manager {
    <div class="row">
      if @others.award is some(award) {
        <ConfirmButton delivery={delivery} proposal={review.proposal} award={award}/>
      }
      if delivery.advance is none { <AdvanceButton delivery={delivery}/> }
      <SendBackButton delivery={delivery} has_counting_closed={timing is :over}/>
    </div>
  } else if @others.award is not none {
    <p class="muted">"A manager has to confirm this."</p>
  }
}

// As in ", with 125 left to send". It's empty if there's no advance.
fn what_is_left(delivery: ShownDelivery, award: Award) -> Text {
  advance = delivery.advance else return ""
  match left_to_send(seeds_owed(delivery.shortfall, award), advance.seeds) {
    0 => ", with none left to send"
    left => ", with {left.with_commas()} left to send"
  }
}

fn reason(proposal: Proposal, award: Award) -> Text {
  others = proposal.others
  finding =
    "At the {others.reports} other nurseries, {share(others.seedlings, others.seeds)} came up"
  match award {
    :full => "{finding}. That's below the guarantee too, so the seed is to blame."
    :half => "{finding}. That meets the guarantee, so the loss is shared."
  }
}

pub view ComparisonChart(delivery: ShownDelivery, review: Review) {
  <ShareChart bars={bars(delivery.nursery_name, review)} guarantee={delivery.figures.guarantee}/>
}

fn bars(claimant: Str, review: Review) -> List<Bar> {
  Proposal { figures, others, .. } = review.proposal
  var all: List<Bar> = [
    Bar { label: claimant, seeds: figures.seeds, seedlings: figures.seedlings else 0 },
  ]
  if others.reports > 0 {
    all.push(Bar {
      label: "The others, combined",
      seeds: others.seeds,
      seedlings: others.seedlings,
    })
  }

  for it in review.results.sorted_by(result => -result.seeds) {
    all.push(Bar { label: it.name, seeds: it.seeds, seedlings: it.seedlings, is_main: false })
  }

  all
}

pub view ChangedReports(changes: List<ChangedReport>) {
  if changes.is_empty() { return }
  <div class="alert warning changed-reports">
    <strong>"Reports changed since"</strong>
    <p>"The verdict stands, but it rested on counts that are no longer the same."</p>
    <ul>
      for change in changes {
        <li>"{change.name} had {count_text(change.was)}, and now has {count_text(change.now)}."</li>
      }
    </ul>
  </div>
}

fn count_text(count: Count?) -> Text {
  counted = count else return "no count"
  "{counted.seedlings.with_commas()} of {counted.seeds.with_commas()}"
}

view ConfirmButton(delivery: ShownDelivery, proposal: Proposal, award: Award) {
  live decision = calls.deciding_on(proposal)
  live owed = seed_count(seeds_owed(delivery.shortfall, award))
  live warning: Text = if proposal.could_change { "{could_change} " } else { "" }

  <button
    class="primary"
    on.click={
      if await dialog.confirm(
        "Grant {@owed} to {delivery.nursery_name}{what_is_left(delivery, award)}?",
        detail: "{@warning}The buyer will see this verdict, and it can't be changed afterward.",
        accept: "Grant",
      ) {
        await Server.verdicts.confirm(@decision.seen)
      }
    }
  >
    "Confirm {award.name} replacement"
  </button>
}

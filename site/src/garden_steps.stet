// What the garden's staff can do next with a delivery.
import calls
import router
import widgets/dialog
import ../../share/counting { Timing }
import ../../src/deliveries
import ../../src/shown { ShownDelivery }
import ../../src/verdicts
import ./claim_review { ChangedReports, ClaimReview, ComparisonChart }
import ./delivery_forms { CorrectDeliveryDialog, MoreTimeButton }
import ./verdict { VerdictNotice }
import ./wording { seed_count }

pub view GardenSteps(delivery: ShownDelivery, timing: Timing, is_manager: Bool) {
  <section class="card stack next-step">
    match delivery.status {
      :too_early | :to_count | :missed => <AwaitingCount delivery={delivery}/>
      :met => {
        <h2>"This delivery met the guarantee"</h2>
        <p>"Its count is part of the comparison for any claim on this batch."</p>
      }
      :short => {
        <h2>"Below the guarantee, with no claim"</h2>
        <p>"The nursery can claim replacements whenever it chooses."</p>
      }
      :waiting | :ready | :owed | :replaced => <Claim
        delivery={delivery}
        timing={timing}
        is_manager={is_manager}
      />
      :removed => {
        <h2>"This delivery was removed"</h2>
        <p>
          "It's in no total or comparison. You can record it again on "
          <a href="/batches/{delivery.figures.id.batch}">"its batch's page"</a>"."
        </p>
      }
    }
    if is_manager and delivery.window is not none and delivery.verdict is none {
      <MoreTimeButton delivery={delivery}/>
    }
  </section>
}

view AwaitingCount(delivery: ShownDelivery) {
  live decision = calls.deciding_on(delivery.figures)
  var is_correcting = false

  <h2>
    match delivery.status {
      :too_early => "Counting hasn't opened yet"
      :missed => "The nursery missed its count"
      else => "Waiting for the nursery's count"
    }
  </h2>
  <p>"Until they report it, you can correct this delivery or remove it."</p>
  <div class="row">
    <button on.click={@is_correcting = true}>"Correct"</button>
    <button
      class="ghost danger"
      on.click={
        batch_id = copy delivery.figures.id.batch
        if await dialog.confirm(
          "Remove this delivery?",
          detail: "It will stay listed as Removed, and the nursery's buyers will be emailed.",
          accept: "Remove it",
          is_destructive: true,
        ) {
          await Server.deliveries.remove(@decision.seen)
          router.replace("/batches/{batch_id}")
        }
      }
    >
      "Remove"
    </button>
  </div>
  if @is_correcting {
    <CorrectDeliveryDialog delivery={delivery} on.close={@is_correcting = false}/>
  }
}

view Claim(delivery: ShownDelivery, timing: Timing, is_manager: Bool) {
  live loaded = Server.verdicts.review(delivery.figures.id)

  <VerdictNotice delivery={delivery}/>
  if delivery.status is :owed { <MarkReplaced delivery={delivery}/> }

  // The two queries may have been answered at different times, and a manager mustn't read one's
  // figures and confirm the other's.
  if @loaded is some(review) and review.proposal.figures == delivery.figures {
    if delivery.verdict is none {
      <ClaimReview delivery={delivery} timing={timing} review={review} is_manager={is_manager}/>
    } else {
      <ChangedReports changes={review.changes}/>
      <h3>"The counts when it was confirmed"</h3>
      <ComparisonChart delivery={delivery} review={review}/>
    }
  } else {
    <p class="muted" aria-busy="true">"Comparing with the other nurseries…"</p>
  }
}

view MarkReplaced(delivery: ShownDelivery) {
  live question: Text = if delivery.advance is none {
    "Have the replacements gone to {delivery.nursery_name}?"
  } else {
    "Has the rest, {seed_count(delivery.owed)}, gone to {delivery.nursery_name}?"
  }

  <div class="row">
    <button
      class="primary"
      on.click={
        if await dialog.confirm(
          @question,
          detail: "Nothing will be owed after this, and it can't be undone.",
          accept: "Yes, they're sent",
        ) {
          await Server.verdicts.mark_replaced(delivery.figures.id)
        }
      }
    >
      "Mark as sent"
    </button>
  </div>
}

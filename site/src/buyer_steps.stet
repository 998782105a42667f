// What a buyer can do next with a delivery.
import calls
import ../../share/guarantee { reports_needed, seeds_owed }
import ../../src/claims
import ../../src/delivery { Step }
import ../../src/shown { ShownDelivery }
import ./count_form { CountCorrection, CountForm }
import ./verdict { VerdictNotice }
import ./wording { advance_text, reason_text, seed_count, seedling_count }

pub view BuyerSteps(delivery: ShownDelivery, can_count: Bool, last_step: Step?) {
  if last_step is some(:sent_back(reason)) {
    <p class="alert warning">
      "The garden sent your claim back. {reason_text(reason)} You can claim again."
    </p>
  }
  <section class="card stack next-step">
    match delivery.status {
      :too_early => {
        <h2>"It's too early to count"</h2>
        <p>"The seed needs time to come up. You can report your count from the first day."</p>
      }
      :missed => {
        <h2>"The last day to count has passed"</h2>
        <p>"If you still want to report on this delivery, ask the garden for more time."</p>
      }
      :to_count => {
        <h2>"How many seedlings came up?"</h2>
        <p>
          "Count once the seed has had time to come up. Please report good results too, since every claim on a batch is decided by the other nurseries' counts. No other buyer sees yours."
        </p>
        <CountForm figures={delivery.figures}>
          <button class="primary">"Report count"</button>
        </CountForm>
      }
      :met => {
        <h2>"This delivery met the guarantee"</h2>
        <p>"Thank you for reporting. There's nothing more to do."</p>
        <CountCorrection figures={delivery.figures} can_count={can_count}/>
      }
      :short => {
        <ClaimForm delivery={delivery}/>
        <CountCorrection
          figures={delivery.figures}
          can_count={can_count}
          has_advance={delivery.advance is not none}
        />
      }
      :waiting | :ready => <OpenClaim delivery={delivery}/>
      :owed | :replaced => <VerdictNotice delivery={delivery}/>
      :removed => {
        <h2>"The garden removed this delivery"</h2>
        <p>
          "You can't report on it. If the seed did reach you, ask the garden to record it again."
        </p>
      }
    }
  </section>
}

view ClaimForm(delivery: ShownDelivery) {
  live decision = calls.deciding_on(delivery.figures)

  <h2>"You're {seedling_count(delivery.shortfall)} short of the guarantee"</h2>
  <Outcomes delivery={delivery}/>
  <form
    on.submit={
      await Server.claims.make(@decision.seen, form)
      form.reset()
    }
  >
    <div>
      <label>
        "Note for the garden"
        <textarea
          name="note"
          rows="2"
          placeholder="Optional: what you saw, such as brown shoots on arrival"
        ></textarea>
      </label>
    </div>
    <button class="primary">"Claim replacements"</button>
  </form>
}

view OpenClaim(delivery: ShownDelivery) {
  live decision = calls.deciding_on(delivery.figures)

  if delivery.status is :waiting {
    <h2>"Your claim is waiting for other reports"</h2>
    <p>
      "It can be decided once {reports_needed} other nurseries have reported on this batch. There's nothing that you need to do."
    </p>
  } else {
    <h2>"Your claim is with the garden's manager"</h2>
    <p>"Enough other nurseries have reported on this batch. The verdict will appear here."</p>
  }
  <Outcomes delivery={delivery}/>
  <div class="row">
    <button on.click={await Server.claims.withdraw(@decision.seen)}>"Withdraw the claim"</button>
  </div>
}

// Both verdicts that a claim can get. Nothing here says which is likelier.
view Outcomes(delivery: ShownDelivery) {
  <p>"Once it's confirmed, a claim gets you one of these:"</p>
  <ul class="outcomes">
    <li>
      <strong>{seed_count(seeds_owed(delivery.shortfall, :full))}</strong>
      " if the batch did poorly in the other nurseries too"
    </li>
    <li>
      <strong>{seed_count(seeds_owed(delivery.shortfall, :half))}</strong>
      " if it met the guarantee there"
    </li>
  </ul>
  if delivery.advance is some(advance) {
    <p>"The {advance_text(advance)} will come off either one."</p>
  }
}

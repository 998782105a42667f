// Sending a claim back to its buyer, with a reason.
import calls
import ../../src/delivery { Reason }
import ../../src/shown { ShownDelivery }
import ../../src/verdicts
import ./forms { FormButtons, FormDialog }
import ./wording { advance_text, count_limit, reason_text }

pub view SendBackButton(delivery: ShownDelivery, has_counting_closed: Bool) {
  live decision = calls.deciding_on(delivery.figures)
  var is_asking = false

  <button on.click={@is_asking = true}>"Send back"</button>
  if @is_asking {
    <FormDialog title="Send the claim back" on.close={@is_asking = false}>
      <form on.submit={await Server.verdicts.send_back(@decision.seen, form)}>
        if has_counting_closed {
          <p>"Nothing is granted, and the buyer can claim again."</p>
          <p class="alert warning">
            "Counting has closed, so the buyer can't count again without more time."
          </p>
        } else {
          <p>"Nothing is granted, and the buyer can correct their count and claim again."</p>
        }
        if delivery.advance is some(advance) {
          <p class="alert warning">
            "With {advance_text(advance)}, their count can go {count_limit(delivery.figures, advance.seeds)}."
          </p>
        }
        <fieldset>
          <legend>"What should we tell them?"</legend>
          for reason in Reason.all key reason {
            <label>
              <input type="radio" name="reason" value={reason} required/>{reason_text(reason)}
            </label>
          }
        </fieldset>
        <FormButtons submit="Send it back" on.cancel={@is_asking = false}/>
      </form>
    </FormDialog>
  }
}

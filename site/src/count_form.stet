// Reporting a count, and correcting it.
import calls
import ../../share/guarantee { Seedlings, shortfall }
import ../../src/counts
import ../../src/shown { Figures }
import ./forms { Field, FormButtons, FormDialog }
import ./wording { seedling_count, share }

// `children` are the form's buttons.
pub view CountForm(figures: Figures, on.done, children: view()) {
  live decision = calls.deciding_on(figures)
  var typed: Seedlings? = none

  <form
    class="count-form"
    on.submit={
      seedlings = @typed else return
      await Server.counts.report(@decision.seen, seedlings)
      await on.done()
    }
  >
    <Field
      label="Seedlings that came up"
      value={edit @typed}
      inputmode="numeric"
      autocomplete="off"
      required
    />
    <p class="muted preview" role="status">{preview(figures, @typed)}</p>
    children()
  </form>
}

// Says what a count would mean, which catches most slips before they're sent.
fn preview(figures: Figures, typed: Seedlings?) -> Text {
  Figures { seeds, guarantee, .. } = figures
  seedlings = typed else return "Out of {seeds.with_commas()}."
  if seedlings > seeds {
    return "That's more than the {seeds.with_commas()} that were sent."
  }

  match shortfall(seeds, guarantee, seedlings) {
    0 => "That's {share(seedlings, seeds)}, which meets the guarantee."
    missing =>
      "That's {share(seedlings, seeds)}, which is {seedling_count(missing)} short of the guarantee."
  }
}

pub view CountCorrection(figures: Figures, can_count: Bool, has_advance: Bool = false) {
  live decision = calls.deciding_on(figures)
  var is_correcting = false

  if not can_count {
    <p class="muted count-correction">
      "Counting has closed. To change this count, ask the garden for more time."
    </p>
    return
  }
  <div class="row count-correction">
    <button on.click={@is_correcting = true}>"Correct the count"</button>
    if not has_advance {
      <button class="ghost" on.click={await Server.counts.take_back(@decision.seen)}>
        "Take the count back"
      </button>
    }
  </div>
  if @is_correcting {
    <FormDialog title="Correct your count" on.close={@is_correcting = false}>
      <CountForm figures={figures} on.done={@is_correcting = false}>
        <FormButtons submit="Report count" on.cancel={@is_correcting = false}/>
      </CountForm>
    </FormDialog>
  }
}

// What has happened to a delivery, and who did it.
import locale
import ../../src/deliveries { ShownEvent }
import ../../src/delivery { Step }
import ./wording { reason_text, seed_count, seedling_count }

pub view History(events: List<ShownEvent>) {
  <section class="history">
    <h2>"History"</h2>
    <ol>
      for i, event in events key i {
        <li>
          <p>{describe(event.step)}</p>
          if event.step is :claimed(note) and not note.is_blank() { <q>{note}</q> }
          <small class="muted">"{event.by} · {locale.date_time(event.at)}"</small>
        </li>
      }
    </ol>
  </section>
}

fn describe(step: Step) -> Text {
  match step {
    :recorded(seeds, sent_on) => "Recorded {seed_count(seeds)}, sent on {locale.date(sent_on)}"
    :corrected(seeds, sent_on) => "Corrected to {seed_count(seeds)}, sent on {locale.date(sent_on)}"
    :removed => "Removed the delivery"
    :counted(seedlings) => "Counted {seedling_count(seedlings)}"
    :count_taken_back => "Took the count back"
    :claimed(_) => "Claimed replacements"
    :withdrawn => "Withdrew the claim"
    :confirmed(award) => "Confirmed {award.name} replacement"
    :sent_back(reason) => "Sent the claim back: {reason_text(reason)}"
    :replaced => "Sent the replacements"
  }
}

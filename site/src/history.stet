// What has happened to a delivery, and who did it.
import locale
import ../../src/deliveries { ShownEvent }
import ../../src/people { Person }
import ./wording { day_text, reason_text, seed_count, seedling_count }

// Anyone can take any name, so staff also see each author's address, which can't be changed.
pub view StaffHistory(events: List<ShownEvent>) {
  live people = Server.people.list()

  <History events={events} people={@people else []}/>
}

pub view History(events: List<ShownEvent>, people: List<Person> = []) {
  <section class="history">
    <h2>"History"</h2>
    <ol>
      for i, event in events key i {
        <li>
          <p>{describe(event)}</p>
          if event.step is :claimed(note) and not note.is_blank() { <q>{note}</q> }
          <small class="muted">"{author(event, people)} · {locale.date_time(event.at)}"</small>
        </li>
      }
    </ol>
  </section>
}

fn author(event: ShownEvent, people: [Person]) -> Text {
  person = people.first_where(it => it.id == event.user_id) else return event.by
  "{event.by} ({person.email})"
}

fn describe(event: ShownEvent) -> Text {
  match event.step {
    :recorded(seeds, sent_on) => {
      terms: Text = if event.guarantee is some(percent) { ", guaranteed at {percent}%" } else { "" }
      "Recorded {seed_count(seeds)}, sent on {locale.date(sent_on)}{terms}"
    }
    :corrected(seeds, sent_on) => "Corrected to {seed_count(seeds)}, sent on {locale.date(sent_on)}"
    :removed => "Removed the delivery"
    :counted(seedlings) => "Counted {seedling_count(seedlings)}"
    :count_taken_back => "Took the count back"
    :claimed(_) => "Claimed replacements"
    :withdrawn => "Withdrew the claim"
    :confirmed(award) => "Confirmed {award.name} replacement"
    :sent_back(reason) => "Sent the claim back: {reason_text(reason)}"
    :advanced(seeds) => "Sent {seed_count(seeds)} in advance"
    :replaced => "Sent the replacements"
    :extended(last_day) => "Gave more time to count, through {day_text(last_day)}"
  }
}

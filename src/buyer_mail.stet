// Sends a nursery's buyers mail about a delivery. notices.stet and reminders.stet decide what to
// send.
import error
import smtp
import server/jobs
import server/mail
import ./delivery { DeliveryId }
import ./mail_settings { Mailer }
import ./state { database, State }

pub fn buyers_of(db: State, nursery_id: Str) -> List<Text> {
  db.buyers.all().to_list().filter(it => it.1 == nursery_id).map(it => it.0)
}

// Calls `handle` for each job in a queue until the server stops, and again later if that fails. No
// job is given up for how long it has waited. If the mail settings are wrong, the jobs wait for a
// restart, and account_mail.stet logs why.
pub fn run_queue<Q: jobs.Queue>(
  queue: Q,
  handle: concurrent fn(Mailer, jobs.Job<Q.Value>) fails error.Error,
) {
  mailer = mail_settings.mailer() catch _ { return }
  queue.run_calls(database, :one_peer, job => handle(mailer, job), options: jobs.Options {
    give_up: :not_ever,
  })
}

// The mail may have waited, so this drops it if the buyer has left. It gives up one that the relay
// refuses for good.
pub fn send(mailer: Mailer, buyer_id: Str, id: DeliveryId, subject: Str, key: Str = "") {
  db = database.state()
  buyer = database.members().get(buyer_id) else return
  if buyer.disabled or buyer.invited or db.buyers.get(buyer.id) != id.nursery { return }

  batch = db.batches.get(id.batch) else panic("a batch is never removed")
  address =
    smtp.Address.parse_international(buyer.name) else fail jobs.give_up(error.other("bad address"))
  link: Href = "{mailer.site_url}/deliveries/{id.batch}/{id.nursery}"
  message = smtp.Mail {
    sender: smtp.Mailbox { name: "Seed or Nursery", address: mailer.sender },
    to: [smtp.Mailbox { name: "", address }],
    subject,
    text: "{subject}, for batch {batch.code}.\n\nThe details are here:\n{link}\n",
  }

  with mail.Transport = mailer.relay {
    match mail.try_send(key, message) {
      :give_up(refusal, _) => fail jobs.give_up(refusal)
      verdict => jobs.require_sent(verdict)
    }
  }
}

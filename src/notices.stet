// Mail that tells a nursery's buyers when the garden has acted on their claim, or removed their
// delivery or given it more time. It has a link and no figures, since a mailbox may be shared.
import error
import json { Json }
import smtp
import server/backend { Tx }
import server/jobs
import server/mail
import server/private_rows
import ./delivery { DeliveryId }
import ./mail_settings { Mailer }
import ./state { database, State }

pub type News = confirmed | sent_back | replaced | removed | extended | advanced

table headline(news: News) -> Str {
  :confirmed => "Your claim has been confirmed"
  :sent_back => "Your claim has been sent back"
  :replaced  => "Your replacements have been sent"
  :removed   => "Your delivery has been removed"
  :extended  => "You have more time to count"
  :advanced  => "Seeds have been sent in advance"
}

data Notice { buyer_id: Text, batch_id: Text, nursery_id: Text, news: News }

Notice is Json { is_saved = true }

data Notices {}

Notices is jobs.Queue {
  name = "notices"
  Value = Notice
}

// The mail is queued in the change that it's about, so a crash can't come between them.
pub fn tell_buyers(db: State, edit tx: Tx, id: DeliveryId, news: News) {
  nursery_id = id.nursery
  for buyer_id in buyers_of(db, nursery_id) {
    Notices {}.add(edit tx, nursery_id, Notice { buyer_id, batch_id: id.batch, nursery_id, news })
  }
}

pub fn buyers_of(db: State, nursery_id: Str) -> List<Text> {
  db.buyers.all().to_list().filter(it => it.1 == nursery_id).map(it => it.0)
}

// No mail is given up for how long it has waited. `mail_buyer` gives up one that's refused for
// good.
pub const until_sent: jobs.Options = jobs.Options { give_up: :not_ever }

// Sends the notices until the server stops. account_mail.stet logs what's wrong with the settings.
pub fn send_queued() {
  (mailer, site_url) = (mail_settings.mailer(), mail_settings.site_url()) catch _ { return }
  Notices {}.run_calls(
    database,
    :one_peer,
    job => send(mailer, site_url, job.value),
    options: until_sent,
  )
}

fn send(mailer: Mailer, site_url: Href, notice: Notice) {
  // A mail is written without opening any nursery's row, so it can't have a name or a figure.
  claim never uses private_rows.read_as

  id = DeliveryId { batch: notice.batch_id, nursery: notice.nursery_id }
  mail_buyer(mailer, site_url, notice.buyer_id, id, headline(notice.news))
}

// If this fails, it's called again later, by when the buyer may have left.
pub fn mail_buyer(
  mailer: Mailer,
  site_url: Href,
  buyer_id: Str,
  id: DeliveryId,
  subject: Str,
  key: Str = "",
) {
  db = database.state()
  buyer = database.members().get(buyer_id) else return
  if buyer.disabled or buyer.invited or db.buyers.get(buyer.id) != id.nursery { return }

  batch = db.batches.get(id.batch) else panic("a batch is never removed")
  address =
    smtp.Address.parse_international(buyer.name) else fail jobs.give_up(error.other("bad address"))
  link: Href = "{site_url}/deliveries/{id.batch}/{id.nursery}"
  message = smtp.Mail {
    sender: smtp.Mailbox { name: "Seed or Nursery", address: mailer.sender },
    to: [smtp.Mailbox { name: "", address }],
    subject,
    text: "{subject}, for batch {batch.code}.\n\nThe details are here:\n{link}\n",
  }

  with mail.Transport = mailer.relay {
    match mail.try_send(key, message) {
      :give_up(refusal, _) => fail jobs.give_up(refusal)
      verdict => jobs.require_sent(verdict)
    }
  }
}

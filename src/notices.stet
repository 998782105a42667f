// Mail that tells a nursery's buyers when the garden has acted on their claim, or removed their
// delivery or given it more time. It has a link and no figures, since a mailbox may be shared.
import json { Json }
import server/backend { Tx }
import server/jobs
import server/private_rows
import ./buyer_mail
import ./delivery { DeliveryId }
import ./mail_settings { Mailer }
import ./state { State }

pub type News = confirmed | sent_back | replaced | removed | extended | advanced

table headline(news: News) -> Str {
  :confirmed => "Your claim has been confirmed"
  :sent_back => "Your claim has been sent back"
  :replaced  => "Your replacements have been sent"
  :removed   => "Your delivery has been removed"
  :extended  => "You have more time to count"
  :advanced  => "Seeds have been sent in advance"
}

data Notice { buyer_id: Text, batch_id: Text, nursery_id: Text, news: News }

Notice is Json { is_saved = true }

data Notices {}

Notices is jobs.Queue {
  name = "notices"
  Value = Notice
}

// The mail is queued in the change that it's about, so a crash can't come between them.
pub fn tell_buyers(db: State, edit tx: Tx, id: DeliveryId, news: News) {
  nursery_id = id.nursery
  for buyer_id in buyer_mail.buyers_of(db, nursery_id) {
    Notices {}.add(edit tx, nursery_id, Notice { buyer_id, batch_id: id.batch, nursery_id, news })
  }
}

// Sends the notices until the server stops.
pub fn send_queued() { buyer_mail.run_queue(Notices {}, send) }

fn send(mailer: Mailer, job: jobs.Job<Notice>) {
  // A mail is written without opening any nursery's row, so it can't have a name or a figure.
  claim never uses private_rows.read_as

  notice = job.value
  id = DeliveryId { batch: notice.batch_id, nursery: notice.nursery_id }
  buyer_mail.send(mailer, notice.buyer_id, id, headline(notice.news))
}

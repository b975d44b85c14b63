// The mail for someone who was moved while waiting. It's saved with the move and sent afterwards,
// so a move never waits for the relay.
import error
import json { Json }
import smtp
import server/backend { Tx }
import server/jobs
import server/mail
import ./mail_settings
import ./state { database }

// The mail is made from just this, so it can't name anyone else.
data Move { user_id: Text, room_name: Text }

Move is Json { is_saved = true }

data MoveMails {}

MoveMails is jobs.Queue {
  name = "move_mails"
  Value = Move
}

pub fn queue(edit tx: Tx, user_id: Str, room_name: Str) {
  MoveMails {}.add(edit tx, user_id, Move { user_id, room_name })
}

// Sends these mails until the server stops.
pub fn send_queued() { MoveMails {}.run_calls(database, :one_peer, send) }

// Missing settings fail a try, as an outage does, so old news isn't kept until they're given.
fn send(job: jobs.Job<Move>) {
  member = database.members().get(job.value.user_id) else return
  if member.disabled { return }
  address =
    smtp.Address.parse_international(member.name) else fail jobs.give_up(error.other("bad address"))

  (mailer, site_url) = (mail_settings.mailer(), mail_settings.site_url())
  email = smtp.Mail {
    sender: smtp.Mailbox { name: "", address: mailer.sender },
    to: [smtp.Mailbox { name: "", address }],
    subject: "You have a new room",
    text: "You've been moved to {job.value.room_name}, which you were waiting for.\n\n{site_url}\n",
  }

  jobs.require_sent(mail.try_send_smtp(mailer.relay, job.idempotency_key, email))
}

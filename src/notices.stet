// Customers don't keep the page open, so they're emailed when a gate needs them.
import error
import json { Json }
import smtp
import server/backend { Tx }
import server/jobs
import server/mail
import ./access { Found }
import ./mail_settings { Mailer }
import ./state { database }

pub type Reason = ready_to_sign | signature_canceled

// We don't know the reader's language, so each mail is in both.
table subject(reason: Reason) -> Literal {
  :ready_to_sign      => "Su portón espera su firma / Your gate is ready to sign"
  :signature_canceled => "Se anuló su firma / Your signature was canceled"
}

data Notice { reason: Reason, customer_id: Text, order_id: Text }

Notice is Json { is_saved = true }

data Notices {}

Notices is jobs.Queue {
  name = "notices"
  Value = Notice
}

pub fn add(edit tx: Tx, found: Found, reason: Reason) {
  notice = Notice { reason, customer_id: found.customer_id, order_id: found.id }
  Notices {}.add(edit tx, found.customer_id, notice)
}

// Sends the notices until the server stops. account_mail.stet logs what's wrong with the settings.
pub fn send_all() {
  (mailer, site_url) = (mail_settings.mailer(), mail_settings.site_url()) catch _ { return }
  Notices {}.run_calls(database, :one_peer, job => send(mailer, site_url, job))
}

// The mail has only a link, so nothing about the gate leaves the server.
fn send(mailer: Mailer, site_url: Href, job: jobs.Job<Notice>) {
  customer = database.members().get(job.value.customer_id) else return
  if customer.disabled { return }
  address = smtp.Address.parse_international(customer.name)
    else fail jobs.give_up(error.other("a customer's address can't be mailed"))

  link: Href = "{site_url}/orders/{job.value.order_id}"
  message = smtp.Mail {
    sender: smtp.Mailbox { name: "Portones", address: mailer.sender },
    to: [smtp.Mailbox { name: "", address }],
    subject: subject(job.value.reason),
    text: "{link}\n\nAbra el enlace para ver su pedido.\nOpen the link to see your order.\n",
  }

  with mail.Transport = mailer.relay {
    jobs.require_sent(mail.try_send(job.idempotency_key, message))
  }
}

// How the mail about parcels and listings is handed to the relay. What to do about a refusal is up
// to each kind of mail.
import error
import smtp
import server/jobs
import server/mail
import ./mail_settings

pub const outlasts_any_outage = jobs.Options { give_up: :not_ever }

pub fn try_send(to: Str, subject: Str, text: Str) -> error.Verdict<Text> {
  mailer = mail_settings.mailer()
  address = smtp.Address.parse_international(to) else fail jobs.give_up(error.other("bad address"))
  message = smtp.Mail {
    sender: smtp.Mailbox { name: "The Package Room", address: mailer.sender },
    to: [smtp.Mailbox { name: "", address }],
    subject,
    text,
  }

  with mail.Transport = mailer.relay { mail.try_send("", message) }
}

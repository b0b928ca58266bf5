// Tells an email address that it has come off a resident's listing.
import email { Email }
import server/backend { Tx }
import server/jobs
import ./outbox
import ./state { database }

// Each job has an address that came off a listing. It's sent whatever the listing has by then.
data Removals {}
Removals is jobs.Queue { name = "removals" }

// The address may be a stranger's, so these say nothing about the listing.
const subject = "Your email address was taken off a listing"
const text = "The front desk has taken this address off a resident's listing. If that's unexpected, ask the building's manager.\n"

pub fn tell(edit tx: Tx, address: Email) { Removals {}.add(edit tx, "{address}", "{address}") }

pub fn is_queued(tx: Tx, address: Email) -> Bool { Removals {}.count_for(tx, "{address}") > 0 }

// This may be a resident's only warning of a theft, so it's tried again even if it's refused.
pub fn send_queued() {
  Removals {}.run_calls(database, :one_peer, job => {
    jobs.require_sent(outbox.try_send(job.value, subject, text))
  }, options: outbox.outlasts_any_outage)
}

// Hands a letter to the relay. All mail about moderation leaves this way.
import error
import smtp
import server/jobs
import server/mail
import ./access
import ./letters { Letter }
import ./mail_settings
import ./state { database }

// Each person is their jobs' owner, so one whose address hangs takes up only one connection.
pub const job_options = jobs.Options { max_concurrent_per_owner: 1 }

// A letter is dropped if it's no longer wanted, or if mail isn't set up.
pub type Outcome = sent | dropped | failed(Failure)

// It's permanent if the address or the message is bad. A job that fails with `cause` is tried again
// or given up, as its queue says.
pub data Failure { cause: error.Error, is_permanent: Bool, handover: Handover }

// How far a failed try got.
pub type Handover =
  | unfinished  // The relay never had the whole mail.
  | refused     // It had, and said that it didn't take it.
  | unanswered  // It had, and may have taken it.

// Makes one try. A relay can be slow, so who gets the letter is judged again when only its last
// line is left to send, and then `confirm` has the last word. Many mailboxes hide a second mail
// with the same `key`, so give one only if every try sends the same letter.
pub fn try_send(
  user_id: Str,
  letter: Letter,
  key: Str = "",
  confirm: fn() -> Bool fails error.Error,
) -> Outcome {
  // `account_mail.send_links` logs what's wrong with the settings.
  (mailer, site_url) = mail_settings.load() catch _ { return :dropped }
  email = address_of(user_id, letter) else return :dropped
  address = smtp.Address.parse_international(email)
    else return outcome_of(:give_up(error.other("bad address"), none), is_handed_over: false)

  message = smtp.Mail {
    sender: smtp.Mailbox { name: "", address: mailer.sender },
    to: [smtp.Mailbox { name: "", address }],
    subject: letter.subject(),
    text: letter.text(site_url),
  }

  // This stays none if the try ends before its last line.
  var is_wanted: Bool? = none
  verdict = mail.try_send_smtp_if(mailer.relay, key, message, () => {
    is_wanted = address_of(user_id, letter) is not none and confirm()
    is_wanted == true
  })

  if is_wanted == false { :dropped } else { outcome_of(verdict, is_handed_over: is_wanted == true) }
}

fn outcome_of(verdict: error.Verdict<Text>, is_handed_over: Bool) -> Outcome {
  jobs.require_sent(verdict) catch cause {
    is_permanent = verdict is :give_up(_, _)
    return :failed(Failure { cause, is_permanent, handover: handover_of(verdict, is_handed_over) })
  }

  :sent
}

table handover_of(verdict: error.Verdict<Text>, is_handed_over: Bool) -> Handover {
  _                   | false => :unfinished
  :outcome_unknown(_) | true  => :unanswered
  _                   | true  => :refused
}

// Returns none if they're not to get this letter.
fn address_of(user_id: Str, letter: Letter) -> Text? {
  member = try database.members().get(user_id)
  if access.may_be_mailed(database.state(), member, letter) { member.name } else { none }
}

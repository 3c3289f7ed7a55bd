// Hands a letter to the relay. All mail about moderation leaves this way.
import error
import smtp
import server/jobs
import server/mail
import ./access
import ./letters { Letter }
import ./mail_settings
import ./state { database }

// Each person is their jobs' owner, so one whose address hangs takes up only one connection.
pub const job_options = jobs.Options { max_concurrent_per_owner: 1 }

// Makes one try, and returns none if the letter is dropped. A relay can be slow, so who gets it is
// judged again when only its last line is left to send, and then `confirm` has the last word.
pub fn try_send(
  user_id: Str,
  letter: Letter,
  key: Str,
  confirm: fn() -> Bool fails error.Error,
) -> error.Verdict<Text>? {
  // `account_mail.send_links` logs what's wrong with the settings.
  (mailer, site_url) = mail_settings.load() catch _ { return none }
  address = smtp.Address.parse_international(try address_of(user_id, letter))
    else return :give_up(error.other("bad address"), none)

  message = smtp.Mail {
    sender: smtp.Mailbox { name: "", address: mailer.sender },
    to: [smtp.Mailbox { name: "", address }],
    subject: letter.subject(),
    text: letter.text(site_url),
  }

  var is_wanted = true
  verdict = mail.try_send_smtp_if(mailer.relay, key, message, () => {
    is_wanted = address_of(user_id, letter) is not none and confirm()
    is_wanted
  })

  if is_wanted { verdict } else { none }
}

// Returns none if they're not to get this letter.
fn address_of(user_id: Str, letter: Letter) -> Text? {
  member = try database.members().get(user_id)
  if access.may_be_mailed(database.state(), member, letter) { member.name } else { none }
}

// What scenes use to read the mail that the server has sent.
import server/scenarios { Checkpoint, checkpoint, last_as_reply, wait }

// `to` is the part of the address before the @, and `after` is the time since the Inbox was made.
pub data Mail { to: Text, subject: Text, text: Text, after: Duration }

// The address of the screen that the mail leads to.
pub fn Mail.link(self) -> Text {
  links = @text.lines().filter_map(line => line.strip_prefix("https://app.example"))
  copy links[0]
}

pub fn Mail.minute(self) -> Int { @after.ms() / 60_000 }

// Everyone's mail.
pub data Inbox { made: Checkpoint, since: Checkpoint }

pub fn Inbox.new() -> Inbox { Inbox { made: checkpoint(), since: checkpoint() } }

// Waits the minute that a mail may take, and returns what has come since the last look.
pub fn Inbox.collect(edit self) -> List<Mail> {
  wait(1m)
  replace(edit @since, checkpoint()).outgoing_calls("MAIL").map(call => Mail {
    to: (call.text.strip_prefix("MAIL ") else panic("not a mail")).cut('@').0,
    subject: last_as_reply([call]).header("subject"),
    text: call.body,
    after: Duration.from_ms(call.at - @made.since),
  })
}

// The same, as a line for each mail, in the order of the alphabet.
pub fn Inbox.subjects(edit self) -> List<Text> {
  @collect().map(mail => "{mail.to}: {mail.subject}").sorted()
}

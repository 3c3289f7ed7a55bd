# Notes

## Rules that must always hold

### Who may see and do what

- A **visitor** can only join or sign in.
- A **member** reads the forum, starts topics, replies and reports posts. They edit, delete and
  repair only their own posts.
- A **moderator** also hides posts, reads hidden ones, decides on repairs and reads reports. They
  can invite members, disable them and reset their names.
- An **admin** is a moderator who also gives out roles.
- Nobody moderates their own post. Any other moderator decides on a repair, whoever hid the post.
- Nobody puts words in someone else's post, not even a moderator.
- Nobody types a name for someone who has joined, or resets the name of a person whom they have no
  right to disable.

### Hourly limits

- A member writes at most 30 posts in any hour, topics and replies together, and apart from those
  sends at most 30 reports. Beyond that nothing is saved. A restart begins the counts afresh.
- The limits never stop a repair, and what one member sends never uses up another's allowance.

### Hiding

- While a post is hidden, only its author and the moderators can read it. That includes a topic's
  title, the marked phrases, the reasons and every repair that hasn't been accepted. What was removed
  stays that private after the post returns.
- Only a moderator hides a post. They mark at least one phrase that's in it, with a reason for each.
- What a moderator selects in a post is what "Phrase" gets.
- A moderator never hides or approves words that they weren't shown.
- A second hiding starts from the post as it then stood, with only the phrases that are marked then.

### Repairing

- A repair can't leave a post or its title blank. Otherwise the first of these that fits decides.
  1. If it adds or rearranges words, it stays hidden until a moderator approves it.
  2. If it leaves a whole marked phrase, with or without a final 's, it's refused, and the author is
     told which phrase is left.
  3. If it leaves any highlighted word or sign, as "you are fool" does of "you are a fool", it goes
     to review.
  4. If it can't be checked, as "Judging a repair" says below, it goes to review.
  5. Otherwise the post returns at once.
- A post never returns without review while it or its quote has a marked phrase.
- A post returns to the place that it had, under the same name and date.
- A post that has been repaired can't be edited, so the phrases can't be slipped back in.

### Quoting

- A quote only ever has words that the quoted post really had, under its real author's name.
- Quoting a post, or removing a quote, never changes anyone's own words.
- A quote is no way to read a post that's hidden or deleted, or what a repair removed from one.
- Only a reply's author and the moderators remove its quote, and nobody changes it or puts it back.

### Mail about moderation

- No mail's subject or text has anything that a person typed. A link gives no access by itself.
- No mail or its timing tells an author that their post was reported.
- Mail never delays, blocks or undoes a hiding, a repair or a decision.
- Whatever members do, a moderator gets at most one "work waiting" mail in any 60 minutes, even
  across a restart.
- Only its owner changes the switch "Email me about moderation".
- None goes to someone who has that off, is disabled or hasn't accepted their invitation, and none
  that's meant for moderators goes to a former one. That's judged when a mail is about to go, and
  one that's dropped is never sent later.
- A refused request sends nothing, and one that's repeated after a lost reply sends its mail once.

## Other rules

### Words

- A word is a run of letters and digits. "Can't" and "1.5" are one word each.
- Every emoji is a word of its own, whatever touches it. That includes 1️⃣, #️⃣, ℹ️ and ‼️, even when
  they're drawn as plain text, and a skin tone that follows no emoji. So is every character of a
  script without spaces, such as Chinese, Japanese with its "ー", Thai or Tibetan.
- Spacing is only what shows as a gap: a space, a tab or a new line. A character that doesn't, such
  as a soft hyphen, a hair space or a carriage return by itself, is *invisible*. It never splits a
  word or keeps a phrase from being found.
- That goes even for an invisible character that may be drawn as a *box* or a dash, such as most
  control characters, U+1680 and the Hangul fillers. So a marked word that's joined to the next by
  one isn't highlighted.
- A pasted line break (U+2028, U+2029, U+000B or U+0085) is neither spacing nor invisible. It ends
  a word, and a phrase is found across it.

### Finding a marked phrase

- A phrase is matched by whole words, across any punctuation between them. One of nothing but
  punctuation is matched sign by sign.
- A final 's may be in the phrase or in the post, in either case and with either apostrophe. It may
  follow a masked word, an emoji or a name that ends in `.`, `!` or `+`. It's highlighted with its
  word.
- The code calls the six signs `* $ @ # % &` *masks*. Where a phrase has words, and a mask in it
  touches a word or another mask, the post can't have a space or a further mask between the two. So
  "a$$" isn't in "a $$ menu", and a repair that only puts a space into a masked word goes to review.
  Any other mask in the post is punctuation, so `f*** you` is found in `f**** *you*`, and `f***` in
  `f***ing`.
- Besides the forms in README.md, a mark misses an emoji in another skin tone, and words that
  right-to-left text draws in another order. A moderator can hide the post again.

### Judging a repair

- Each repair is compared with the original, by today's rules, whenever the post was marked. Words
  may cross between the title and the body, in order.
- Beyond the changes that README.md allows a clean repair, anything new counts as adding. That
  includes a sign, a capital, an invisible character, a pasted line break, and a word that has lost
  its 's or an invisible character, or has changed between ı and I.
- A repair can't be checked in three cases.
  - The post has a direction override that could draw its letters backwards.
  - A marked phrase would be left in the repair if a box ended a word.
  - A mark from an earlier release is no longer found in the post, until a moderator changes it.
- If all of a post or its title was marked, the author is asked for a new one, which goes to review.

### "Delete them for me"

- It also takes out any pair of brackets or quotation marks that it leaves with nothing but spaces
  and `. , ; : ! ?`. A sentence that ended inside the pair keeps its ending. A pair that was already
  empty stays.
- In README.md's two rules, a tab or a new line counts as a space too.

### Marking and reviewing

- A post has up to 20 marks, whose phrases and reasons have up to 300 characters each. Marking a
  phrase again gives it the new reason, and moves it to the end of the list.
- "Phrase" gets all of a selection that's inside the post, with a space for each line break, and
  nothing from outside it. A selection that has none of the post leaves the field alone. One that's
  made while the page is still loading may be unselected, and then has to be made again.
- Marks that aren't saved yet are lost if another moderator hides the post or changes its marks first.
- A moderator can change a hidden post's marks, or unhide the original, which counts as a review.
  A repair that's waiting still waits after a change of marks, even if it would now be clean.
- An author can replace a repair that's waiting for review.
- Declining a repair takes a note of up to 500 characters. The author can then try again, any number
  of times.
- The moderators' list of settled cases has the latest 500.

### Topics, reports and searches

- A title has up to 120 characters, a post 5,000 and a report 500.
- A hidden post leaves a gap with its author's name. A topic's replies can still be read and added
  to while its first post is hidden, and a post's return doesn't move its topic up the list.
- A deleted post leaves a gap. If it was ever hidden, its author and the moderators can still read
  that record. A deleted topic stays in the list only if it has replies.
- Reports are shown to moderators, but never to the post's author. They're cleared when the post is
  hidden, deleted or left up, and they hide nothing by themselves. They're listed 30 posts to a page.
- A search gives the newest 50 posts that have all its words, even as parts of longer ones. It never
  finds a hidden post, counts punctuation, and uses only the first 200 bytes of what was typed.

### Hourly limits

- Each post or report that's saved counts for the next 60 minutes, even if it's then deleted or
  dismissed, or replaces an earlier report. Edits, deletions, repairs and refused requests don't.
- Moderators and admins have no limit, and what they send doesn't count if they're then demoted.
- If the server's clock is set back, what now seems to have been sent in the future doesn't count.
- A member who is over a limit is told how many minutes to wait, rounded up, and keeps their typing.

### Names

- People can change their name, and two people may have the same one.
- A reset makes a name "Member", even on a disabled account. It's refused if the name has changed
  since the moderator saw it. Its owner can then choose any name, even the old one.

### Quotes

- A reply may quote one post. The quote's 300 characters are counted as for the 5,000, with "…" if
  there's more. It never has the title or that post's own quote. It's shown with the author's
  current name, and the number as a link.
- A quote isn't among the reply's own words. It isn't searched, counted, marked, repaired or edited,
  and a reply still needs words of its own. It's hidden or deleted along with its reply.
- A reply is refused, and its writer keeps their typing, if the post that they chose to quote has
  since been edited, repaired or deleted, or is hidden. The choice lasts from one of the topic's
  pages to another, but not through a reload.
- A quote says "Edited since" after any edit of its post, even one of the title, one past the 300th
  character or one that's been undone. So it does after a repair.
- Where its words are withheld, a quote says "This post was deleted.", "This post is hidden while
  its author repairs it." or "This post has been repaired since." Everyone sees the same, even those
  who may read the hidden post itself. Unhiding the original brings the words back.
- Whether a repaired reply loses its quote goes by the marks as they are when it returns, at once or
  by approval. The quote's words are searched as a post is, even while they're withheld, and a phrase
  beside a box counts. The repair screen warns about any quote, whatever it says.
- "Remove quote" asks first and changes nothing else, so it also works on a repaired reply. A
  moderator may remove a quote of their own post. Removing one that has already gone does nothing.

### Who is mailed

- An author is mailed when their post is hidden, its marks are changed, their repair is declined or
  approved, or their original is unhidden. Saving the same marks and reasons again sends nothing.
- A post that's still waiting for its author 72 hours after it was hidden or last declined earns one
  reminder. A change of marks doesn't restart that time, and there's no deadline for a repair. A
  reminder that hasn't gone yet is dropped once the author sends a repair or the case is settled. A
  post that was hidden before the forum sent such mail gets one only after its next decline.
- When a post joins a moderator's "To review" or "Reported" list, they're mailed the two counts as
  they are when the mail goes. That includes a post that they reported themselves. Replacing a
  waiting repair, reporting a listed post or being made a moderator sends nothing.
- What joins in the 60 minutes after such a mail is covered by one more when they end, unless it has
  all left again. They run from when the relay took the mail, or may have. A dropped mail starts
  none. If the clock is set back to before they began, they start again when a post next joins.
- If a post returns without review, and its author also deleted a word that wasn't highlighted, the
  moderator who hid it is mailed, whoever changed the marks since. Punctuation isn't a word.
- The switch covers just this mail, and is on to begin with.

### Delivering mail

- A mail normally goes within a minute. After an outage, mails may arrive out of order. One whose
  address is refused is given up, and holds up no other.
- If the relay takes a mail and its answer is lost, the mail is sent again. For "work waiting" that's
  an hour later.
- Mail that's dropped because the settings are missing isn't kept for when they're given.

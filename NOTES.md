# Notes

## Open questions

None.

## Rules that must always hold

Who may see and do what:

- A **visitor** can only join or sign in.
- A **member** reads the forum, starts topics, replies and reports posts. They edit, delete and
  repair only their own posts.
- A **moderator** also hides posts, reads hidden ones, decides on repairs and reads reports. They
  can invite members, disable them and reset their names.
- An **admin** is a moderator who also gives out roles.
- Nobody resets the name of a person whom they have no right to disable.
- Nobody types a name for someone who has joined.

Hourly limits:

- A member writes at most 30 posts in any hour, and apart from those sends at most 30 reports. Beyond
  that nothing is saved. A restart begins the counts afresh.
- The limits never stop a repair, and what one member sends never uses up another's allowance.

Hiding:

- While a post is hidden, only its author and the moderators can read it. That includes a topic's
  title, the marked phrases, the reasons and every repair that hasn't been accepted.
- What was removed from a post stays that private after the post returns.
- Only a moderator hides a post. They mark at least one phrase that's in it, with a reason for each.
- What a moderator selects in a post is what "Phrase" gets.
- Nobody moderates their own post.

Repairing:

- A post returns without review only when its remaining words are all from the original, in their
  original order, and no marked phrase survives.
- A post never returns without review while it or its quote has a marked phrase, with or without a
  final 's.
- A post never returns without review while any highlighted word or sign is left in it.
- A repair that only deletes words, and gets rid of every marked phrase, returns at once. The
  exceptions are below: a blank title or body, a direction override, a mark that's not found and
  a phrase beside a box.
- A repair that adds or rearranges words stays hidden until a moderator approves it. So does one
  that keeps part of a marked phrase, such as "you are fool" for "you are a fool".
- A repair that only deletes, but leaves a whole marked phrase, is refused, and the author is told
  which phrase is left.
- Any moderator but the post's author decides on a repair, whoever hid the post.
- A second hiding starts from the post as it then stood, with only the phrases that are marked then.
- A moderator never hides or approves words that they weren't shown.
- A post returns to the place that it had, under the same name and date.
- Nobody puts words in someone else's post, not even a moderator.
- A post that has been repaired can't be edited, so the phrases can't be slipped back in.

Quoting:

- A quote only ever has words that the quoted post really had, under its real author's name.
- Quoting a post, or removing a quote, never changes anyone's own words.
- A quote is no way to read a post that's hidden or deleted, or what a repair removed from one.
- Only a reply's author and the moderators remove its quote, and nobody changes it or puts it back.

Mail about moderation:

- No mail's subject or text has anything that a person typed. A link gives no access by itself.
- No mail or its timing tells an author that their post was reported.
- Mail never delays, blocks or undoes a hiding, a repair or a decision.
- Whatever members do, a moderator gets at most one "work waiting" mail in any 60 minutes, even
  across a restart.
- Only its owner changes the switch "Email me about moderation".
- None goes to someone who has that off, is disabled or hasn't accepted their invitation, and none
  that's meant for moderators goes to a former one. That's judged when a mail is about to go, and
  one that's dropped is never sent later.
- A refused request sends nothing, and one that's repeated after a lost reply sends its mail once.

## Other rules

- A word is a run of letters and digits. "Can't" and "1.5" are one word each.
- Every emoji is a word of its own, whatever touches it. That includes 1️⃣, #️⃣, ℹ️ and ‼️, even when
  they're drawn as plain text, and a skin tone that follows no emoji.
- So is every character of a script without spaces, such as Chinese, Japanese with its "ー", Thai or
  Tibetan. Korean is written with spaces.
- A marked phrase is matched by whole words, everywhere in the post, in any case and across any
  punctuation. A phrase of nothing but punctuation is matched sign by sign.
- In that search a word is the same with or without a final 's, in either case and with either
  apostrophe, in the phrase and in the post. That goes for a masked word, an emoji and a name that
  ends in `.`, `!` or `+` too. The 's is highlighted with its word, and has to go. Other endings
  count, so "can" doesn't mark "can't".
- In finding a marked phrase, i, ı, I and İ are one letter, whatever the post's language.
- A repair that turns "Smith's" into "Smith" has a new word.
- A post that's hidden is judged by today's rules, whenever it was marked. One that has returned
  stays up.
- The six signs `* $ @ # % &`, which the code calls *masks*, are part of a marked phrase wherever
  they stand in it. It's found only where the post has them there too. They're highlighted with it,
  and have to go with it.
- In a phrase that has words, where a mask touches a word or another mask, the post can't have a
  space or a further mask between the two. Any other mask in the post is punctuation, so `f*** you`
  is found in `f**** *you*`, and `f***` in `f***ing`.
- So "a$$" isn't in "a $$ menu", and a repair that only puts a space into a masked word goes to
  review, and isn't refused.
- What only looks like a marked word isn't marked, and needs no review. That goes for "ass hole" or
  "ass.hole" made of a post's other words, look-alike letters, an emoji in another skin tone, and
  words that right-to-left text draws in another order. A moderator can hide the post again.
- A repair still counts as only deleting if it changes spacing or the case of a word's first letter,
  or puts one period or comma after a word. Any other new sign or capital needs a review. So does
  a change between the Turkish ı and I. Words may cross between the title and the body, in order.
- Spacing is only what shows as a gap: a space, a tab or a new line. A character that doesn't, such
  as a soft hyphen, a hair space or a carriage return by itself, is *invisible*. It never splits a
  word or keeps a phrase from being found. Adding one, or taking one out of a word, needs a review.
- A pasted line break (U+2028, U+2029, U+000B or U+0085) is neither spacing nor invisible. It ends
  a word, a phrase is found across it, and adding one needs a review.
- Some invisible characters may be drawn as a box or a dash: most control characters, U+1680 and the
  Hangul fillers, for example. They don't end a word, so a marked word that has one inside it is
  still found, and one that's joined to the next word by one isn't highlighted. If ending a word at
  those would leave a marked phrase in a repair, it goes to review.
- If a mark from an earlier release is no longer found in its post, every repair goes to review
  until a moderator changes the marks.
- If a post has a direction override that could draw its letters backwards, no repair of it returns
  without a review.
- A repair that adds words goes to review even if it keeps a marked phrase.
- "Delete them for me" takes out each phrase with its masks, and any pair of brackets or quotation
  marks that this leaves with nothing but spaces and `. , ; : ! ?`. A sentence that ended inside the
  pair keeps its ending. A pair that was already empty stays.
- It also drops the `. , ; : ! ?` that a deletion strands, and gives the next word of a sentence its
  capital, within the two rules in README.md. There a tab or a new line counts as a space too.
- A hidden post leaves a gap with its author's name. If it opens a topic, the title is hidden too,
  and the replies can still be read and added to.
- An author can replace a repair that's waiting for review. Each is compared with the original.
- Everyone sees that a post was repaired. Its return doesn't move its topic up the list.
- Declining a repair takes a note to the author, who can then try again, any number of times.
- A moderator can change a hidden post's marks, or unhide the original, which counts as a review.
  A repair that's waiting still waits after a change of marks, even if it would now be clean.
- "Phrase" gets all of a selection that's inside the post, with a space for each line break, and
  nothing from outside it. A selection that has none of the post leaves the field alone. One that's
  made while the page is still loading may be unselected, and then has to be made again.
- Marks that aren't saved yet are lost if another moderator hides the post or changes its marks first.
- The moderators' list of settled cases has the latest 500.
- A deleted post leaves a gap. If it was ever hidden, its author and the moderators can still read
  that record. A deleted topic stays in the list only if it has replies.
- Reports are shown to moderators, but never to the post's author. They're cleared when the post is
  hidden, deleted or left up, and they hide nothing by themselves. They're listed 30 posts to a page.
- A search gives the newest 50 posts that have all its words. It never finds a hidden post, and
  uses only the first 200 bytes of what was typed.
- Each post or report that's saved counts for the next 60 minutes, even if it's then deleted or
  dismissed, or replaces an earlier report. One that's refused doesn't count, and nor does what
  someone sent while they were a moderator. If the server's clock is set back, what now seems to have
  been sent in the future doesn't count.
- A member who is over a limit is told how many minutes to wait, rounded up, and keeps their typing.
- People can change their name, and two people may have the same one.
- A reset makes a name "Member", even on a disabled account. It's refused if the name has changed
  since the moderator saw it. Its owner can then choose any name, even the old one.
- A title has up to 120 characters and a post 5,000. A post has up to 20 marks, whose phrases and
  reasons have up to 300 each.
- A repair can't leave a post or its title blank. If all of either was marked, the author is asked
  for a new one, which goes to review.
- A reply may quote one post that's shown in its own topic. The quote is the first 300 characters of
  that post's text, counted as for the 5,000, with "…" if there's more. It never has the title or
  that post's own quote. It's shown with the author's current name, and the number as a link.
- A quote isn't among the reply's own words. It isn't searched, counted, marked or repaired, an edit
  leaves it alone, and a reply still needs words of its own. Quoting and removing send no mail.
- A quote keeps its words through later edits, and says "Edited since". Any edit counts, even one of
  the title, one past the 300th character or one that's been undone. So does a repair.
- In place of its words, a quote says "This post was deleted.", or "This post is hidden while its
  author repairs it." Everyone sees the same, even those who may read the hidden post itself.
  Unhiding the original brings the words back.
- Once its post has been repaired, a quote keeps its words only if quoting the post now would give
  the same ones. Otherwise it says "This post has been repaired since." That includes a quote from
  before an earlier edit.
- A reply is refused, and its writer keeps their typing, if the post that they chose to quote has
  since been edited, repaired or deleted, or is hidden. The choice lasts from one of the topic's
  pages to another, but not through a reload.
- A hidden reply's quote is hidden with it. A deleted reply shows none.
- When a repaired reply returns, at once or by approval, it loses its quote for good if the quote's
  words have a phrase that's marked then. They're searched as a post is, even while a notice stands
  in for them, and a phrase beside a box counts. That doesn't affect the verdict or send a mail.
  Otherwise the quote returns with the reply, as it always does when the original is unhidden.
- The repair screen of any reply that has a quote warns that it may go, whatever the quote says.
- "Remove quote" asks first and changes nothing else, so it also works on a repaired reply. A
  moderator may remove a quote of their own post. Removing one that has already gone does nothing.
- An author is mailed when their post is hidden, its marks are changed, their repair is declined or
  approved, or their original is unhidden. Saving the same marks and reasons again sends nothing.
- A post that's still waiting for its author 72 hours after it was hidden or last declined earns one
  reminder. A change of marks doesn't restart that time, and there's no deadline for a repair. A
  reminder that hasn't gone yet is dropped once the author sends a repair or the case is settled.
- A post that was hidden before the forum sent such mail gets a reminder only after its next decline.
- When a post joins a moderator's "To review" or "Reported" list, they're mailed the two counts as
  they are when the mail goes. That includes a post that they reported themselves. Replacing a
  waiting repair, reporting a listed post or being made a moderator sends nothing.
- What joins in the 60 minutes after such a mail is covered by one more when they end, unless it has
  all left again. They run from when the relay took the mail, or may have. A dropped mail starts
  none. If the clock is set back to before they began, they start again when a post next joins.
- If a post returns without review, and its author also deleted a word that wasn't highlighted, the
  moderator who hid it is mailed, whoever changed the marks since. Punctuation isn't a word.
- The switch is on to begin with. It doesn't affect codes to join, invitations or password links.
- A mail normally goes within a minute. If the relay is down, it's tried for three days, and mails
  may then arrive out of order. One whose address is refused is given up, and holds up no other.
- If the relay takes a mail and its answer is lost, the mail is sent again. For "work waiting" that's
  an hour later.
- While mail isn't set up, mail about moderation is dropped, and isn't kept for when it is.

# Reviews

The five bugs below have since been fixed, and a repaired reply now loses a quote that has a marked phrase. The owner has left the other questions as built.

## 2027-01-08, at 9411dc0

I read all the code, and ran the built server by its calls and in Chromium. I tried quotes (across pages, by keyboard, after a reload, and of edited, hidden, repaired and deleted posts), about 40 marks and repairs in several scripts, the moderator's view of the differences, a post or repair that changes under an open form, invitations, a visitor, and posts of 5,000 characters with 20 marks. I also raced a quoting reply and its repeat against an edit, a deletion or a hiding 60 times, and killed and restarted the server. I saw no leak of a hidden post, no lost data and no panic. Mail was only read in the log, so I didn't try its timing or an outage.

### Bugs

Both let a marked phrase return with no review, which SPEC.md rules out. In both, "Delete them for me" suggests a repair that keeps the phrase, and the page says "your post will be back at once."

**1. A marked phrase is missed where the Japanese long vowel "ー" touches a Latin letter or a digit.** Many everyday words end in it, and Japanese puts no space after them.

| Post | Mark | Repair |
|-|-|-|
| `John Smithは泥棒だ。ユーザーJohn Smithを見た。` | `John Smith` | `ユーザーJohn Smithを見た。` |
| `番号は090-1234-5678です。ナンバー090-1234-5678に電話して。` | `090-1234-5678` | `ナンバー090-1234-5678に電話して。` |
| `田中はストーカーだ。まじでストーカーwww` | `ストーカー` | `まじでストーカーwww` |

- **Right:** both places are highlighted, and each repair is refused. NOTES.md makes each character of a script without spaces a word, and matches a phrase "everywhere in the post". With `会員` for `ユーザー`, or `バカ` for `ストーカー`, the repair is refused.
- **Seen:** only the first place is highlighted, and each repair returns at once, with the name, number or insult in it.
- **Also seen:** `まじでストーカーwww` can't be hidden with the mark `ストーカー`, which "isn't in the post". And for `すげーバカwww`, marked `バカ`, the repair `すげーwww` goes to review, though it only deletes the phrase.

**2. A marked Turkish word is missed in its other case, if that changes ı to I or İ to i.** Starting a sentence with the word is enough.

| Post | Mark | Repair |
|-|-|-|
| `Sen ırkçı birisin. Irkçı herif, yol kapalı.` | `ırkçı` | `Irkçı herif, yol kapalı.` |
| `Sen hırsız birisin. HIRSIZ! Yol kapalı.` | `hırsız` | `HIRSIZ! Yol kapalı.` |
| `Hırsız İbrahim. ibrahim çaldı. Yol kapalı.` | `İbrahim` | `ibrahim çaldı. Yol kapalı.` |

- **Right:** both places are highlighted, and each repair is refused. NOTES.md matches a phrase "in any case", and these are the same words in Turkish capitals. Its line on ı and I is only about a repair that changes a letter. `Scheiße` does mark `SCHEISSE`.
- **Seen:** only the first place is highlighted, and each repair returns at once.

### For the owner to decide

These follow from NOTES.md or README.md, or aren't ruled out there. I saw each one, and the likeliest to hurt come first.

1. **A marked phrase can return in the reply's own quote.** Ann posts "John Smith is a thief.", quotes it in a reply that says it again, and edits the first post to something harmless. Mo hides the reply, marking the phrase. Ann deletes it from her words, and the reply is back at once, under a quote that says "John Smith is a thief." in her name. Mo can't remove the quote while the reply is hidden, since a hidden post has no menu. Should such a repair go to review, or lose its quote?
2. **Words that are left only in a quote are hard to moderate.** If their post has been edited, neither it nor the reply can be hidden for them, and a search doesn't find them, so each quote has to be found and removed by hand. "Reported" and "Mark and hide" don't show a reply's quote. A report of "Read this.", under a libelous quote, shows just "Read this." beside "Leave it up".
3. **A moderator can remove other people's quotes of their own post,** and so edit it and then erase what it said. The replies show no sign of that. Elsewhere nobody moderates their own post.
4. **A marked phone number is missed if a comma or a period joins it to more digits,** as for "1.5". With `555-0134` marked in "Ring 555-0134. Try 555-0134,555-0135.", the repair "Try 555-0134,555-0135." returns at once. So does a second place that's written `555.0134`.
5. **Other near forms return with no review.** "John Smith" leaves "John Smith'll", and "John Smithʼs" with the apostrophe U+02BC. `χαζός` leaves `ΧΑΖΟΣ`, since Greek capitals drop their accents. "idiots" and "ass.hole" return too, as the notes say.
6. **A clean repair may add any amount of spacing.** One with 4,900 new line breaks returned at once. The moderator's "What changed" doesn't show blank lines either.
7. **A repair blanks harmless quotes.** If a post is quoted, then edited, hidden and repaired, the quote says "This post has been repaired since." This is the open question in NOTES.md.

Smaller things:

- After a reload, or a link and Back, a reply with a chosen quote is only shown in a notice, to copy. So is a new repair that's being typed when the last one is declined. A quote that's chosen while the previous reply is still being sent is dropped with no notice.
- The cut at 300 can split what a reader sees as one character. A flag becomes "🇬…", and a family emoji loses its child.
- A reply of just a zero-width space counts as words of its own.
- A search keeps punctuation and matches parts of words. "zug?" doesn't find "Zug", and "art" finds "restart".
- A hidden post with 2,500 highlighted emoji froze its topic for about 14 seconds for a moderator, and its repair screen for 18. Thirty posts of "Buy now!" 550 times took about 3 seconds more than usual. Other members' pages weren't slowed.

## 2027-01-08, second review, at f710093

The code is the same as above, so that review's two bugs still stand. I read the server and the page, and tried what it hadn't:

- **Mail,** with a real relay on the built server: an outage, a kill, and one address put off with 25 mails waiting. In scenes: quiet hours, reminders across restarts and declines, four days' downtime, and a clock that's set back.
- **Upgrades** from the data of four earlier releases, each alone and all in turn, with a case at every stage. Going back is refused, and loses nothing.
- **Accounts:** invitations, ranks, odd addresses, ADMIN_EMAIL for someone who already exists, a demotion or disabling under an open page, and a second person in the same tab.
- **The page in Chromium:** selecting phrases with the mouse, "Delete them for me" on about 40 posts, a slow or lost connection, the list of topics and odd addresses.
- **Size:** with 50,000 posts, a search that finds nothing took half a second. The hardest marks and repairs that I could build took the server under a second.

I found no fault in the mail or the upgrades, no leak of a hidden post and no panic. I couldn't try a backup, since this copy of Stet can't run `stet deploy docker`.

### Bugs

**1. A marked phrase is missed straight after a number emoji such as 1️⃣, or after ℹ️, and returns with no review.** People use these as bullets.

| Post | Mark | Repair |
|-|-|-|
| `John Smith is a thief. Avoid: 1️⃣John Smith 2️⃣the bridge` | `John Smith` | `Avoid: 1️⃣John Smith 2️⃣the bridge` |
| `Ring 555-0134. Again: 1️⃣555-0134` | `555-0134` | `Ring. Again: 1️⃣555-0134` |
| `John Smith is a thief. ℹ️John Smith lives here.` | `John Smith` | `Is a thief. ℹ️John Smith lives here.` |

- **Right:** both places are highlighted, and each repair is refused. NOTES.md makes an emoji a word of its own, and SPEC.md lets no marked phrase survive. With 👉 for 1️⃣, the first repair is refused.
- **Seen:** only the first place is highlighted, and each repair returns at once. "Delete them for me" leaves the second place too.
- **Also seen:** `Avoid: 1️⃣John Smith 2️⃣the bridge` can't be hidden with the mark `John Smith`, which "isn't in the post". And for the first post, the repair `Avoid: 1️⃣ 2️⃣the bridge` goes to review, though it only deletes.

**2. "Delete them for me" turns ".5%" into "5%".** Ann posts `You idiot. .5% of people ride.`, and Mo marks `You idiot`. Ann presses "Delete them for me", and then "Repost now".

- **Right:** `.5% of people ride.` The number isn't marked, and NOTES.md has the button take out the phrase, its masks and emptied brackets.
- **Seen:** the box has `5% of people ride.`, and the page says "You've only deleted words". It's published under Ann's name with a figure ten times too large, and she can't correct it, since a repaired post can't be edited.
- **Also seen,** straight after a phrase that opens a sentence: `.08` becomes `08`, `.NET` becomes `NET`, `:)` becomes `)`, and the unit `mW` becomes `MW`.

**3. Triple-clicking a post's last paragraph copies out only one word of it.** That's the whole text of a short reply. Ann replies `You are an utter fool.` In "Mark and hide", in Chromium, Mo triple-clicks on "You", picks a reason and presses "Hide post".

- **Right:** the phrase is the sentence that's selected. The field says "Select it in the post", and a triple-click does that on a title or an earlier line.
- **Seen:** the whole sentence is shown as selected, but "Phrase" has just `You`, and the post is hidden with that mark. "Delete them for me" gives `Are an utter fool.`, which returns at once. Mo can only catch it by reading the field.

### For the owner to decide

I saw each of these, and NOTES.md doesn't rule them out.

1. **Disabling an admin leaves their invitations working.** An admin invites a second address as an admin, and is then disabled. The link still works, and that account is an admin. Should an invitation end with its sender's rights?
2. **A moderator can't tell which account wrote a post, if two have its name.** Bo renames himself "Ann". His posts and hers then look alike, and People lists two Anns, with nothing to link either to a post. So "Disable" or "Reset name" may hit the wrong one.
3. **In Korean, a marked name or number returns wherever a particle follows it,** which is how they're usually written. `김철수` leaves `김철수는`, and `010-1234-5678` leaves `010-1234-5678로`. This is README.md's gap for "other forms", but in Korean it's the common case.
4. **More near forms return with no review.** `Acme Pills` leaves `Acme® Pills` and `Acme™ Pills`. `090-1234-5678` leaves the same number in the full-width digits of a Japanese keyboard.

Smaller things:

- "Delete them for me" leaves Chinese, Arabic and Spanish punctuation stranded, as in `，车道是空的。！` and `¡! ¿Qué tal?`. It also gives a capital to a link or an address that's left first, as in `Https://`.
- If a mark overlaps earlier ones, part of it can come back into "Phrase" after "Mark phrase". "Hide post" then doesn't go through while it's there with no reason.
- A name that ends in U+202E has its owner's address drawn backwards on the People screen.
- Marking 🏴 also marks the flag of Scotland.

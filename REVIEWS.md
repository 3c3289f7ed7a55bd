# Reviews

## 2027-01-08, at 9411dc0

I read all the code, and ran the built server by its calls and in Chromium. I tried quotes (across pages, by keyboard, after a reload, and of edited, hidden, repaired and deleted posts), about 40 marks and repairs in several scripts, the moderator's view of the differences, a post or repair that changes under an open form, invitations, a visitor, and posts of 5,000 characters with 20 marks. I also raced a quoting reply and its repeat against an edit, a deletion or a hiding 60 times, and killed and restarted the server. I saw no leak of a hidden post, no lost data and no panic. Mail was only read in the log, so I didn't try its timing or an outage.

### Bugs

Both let a marked phrase return with no review, which SPEC.md rules out. In both, "Delete them for me" suggests a repair that keeps the phrase, and the page says "your post will be back at once."

**1. A marked phrase is missed where the Japanese long vowel "ー" touches a Latin letter or a digit.** Many everyday words end in it, and Japanese puts no space after them.

| Post | Mark | Repair |
|-|-|-|
| `John Smithは泥棒だ。ユーザーJohn Smithを見た。` | `John Smith` | `ユーザーJohn Smithを見た。` |
| `番号は090-1234-5678です。ナンバー090-1234-5678に電話して。` | `090-1234-5678` | `ナンバー090-1234-5678に電話して。` |
| `田中はストーカーだ。まじでストーカーwww` | `ストーカー` | `まじでストーカーwww` |

- **Right:** both places are highlighted, and each repair is refused. NOTES.md makes each character of a script without spaces a word, and matches a phrase "everywhere in the post". With `会員` for `ユーザー`, or `バカ` for `ストーカー`, the repair is refused.
- **Seen:** only the first place is highlighted, and each repair returns at once, with the name, number or insult in it.
- **Also seen:** `まじでストーカーwww` can't be hidden with the mark `ストーカー`, which "isn't in the post". And for `すげーバカwww`, marked `バカ`, the repair `すげーwww` goes to review, though it only deletes the phrase.

**2. A marked Turkish word is missed in its other case, if that changes ı to I or İ to i.** Starting a sentence with the word is enough.

| Post | Mark | Repair |
|-|-|-|
| `Sen ırkçı birisin. Irkçı herif, yol kapalı.` | `ırkçı` | `Irkçı herif, yol kapalı.` |
| `Sen hırsız birisin. HIRSIZ! Yol kapalı.` | `hırsız` | `HIRSIZ! Yol kapalı.` |
| `Hırsız İbrahim. ibrahim çaldı. Yol kapalı.` | `İbrahim` | `ibrahim çaldı. Yol kapalı.` |

- **Right:** both places are highlighted, and each repair is refused. NOTES.md matches a phrase "in any case", and these are the same words in Turkish capitals. Its line on ı and I is only about a repair that changes a letter. `Scheiße` does mark `SCHEISSE`.
- **Seen:** only the first place is highlighted, and each repair returns at once.

### For the owner to decide

These follow from NOTES.md or README.md, or aren't ruled out there. I saw each one, and the likeliest to hurt come first.

1. **A marked phrase can return in the reply's own quote.** Ann posts "John Smith is a thief.", quotes it in a reply that says it again, and edits the first post to something harmless. Mo hides the reply, marking the phrase. Ann deletes it from her words, and the reply is back at once, under a quote that says "John Smith is a thief." in her name. Mo can't remove the quote while the reply is hidden, since a hidden post has no menu. Should such a repair go to review, or lose its quote?
2. **Words that are left only in a quote are hard to moderate.** If their post has been edited, neither it nor the reply can be hidden for them, and a search doesn't find them, so each quote has to be found and removed by hand. "Reported" and "Mark and hide" don't show a reply's quote. A report of "Read this.", under a libelous quote, shows just "Read this." beside "Leave it up".
3. **A moderator can remove other people's quotes of their own post,** and so edit it and then erase what it said. The replies show no sign of that. Elsewhere nobody moderates their own post.
4. **A marked phone number is missed if a comma or a period joins it to more digits,** as for "1.5". With `555-0134` marked in "Ring 555-0134. Try 555-0134,555-0135.", the repair "Try 555-0134,555-0135." returns at once. So does a second place that's written `555.0134`.
5. **Other near forms return with no review.** "John Smith" leaves "John Smith'll", and "John Smithʼs" with the apostrophe U+02BC. `χαζός` leaves `ΧΑΖΟΣ`, since Greek capitals drop their accents. "idiots" and "ass.hole" return too, as the notes say.
6. **A clean repair may add any amount of spacing.** One with 4,900 new line breaks returned at once. The moderator's "What changed" doesn't show blank lines either.
7. **A repair blanks harmless quotes.** If a post is quoted, then edited, hidden and repaired, the quote says "This post has been repaired since." This is the open question in NOTES.md.

Smaller things:

- After a reload, or a link and Back, a reply with a chosen quote is only shown in a notice, to copy. So is a new repair that's being typed when the last one is declined. A quote that's chosen while the previous reply is still being sent is dropped with no notice.
- The cut at 300 can split what a reader sees as one character. A flag becomes "🇬…", and a family emoji loses its child.
- A reply of just a zero-width space counts as words of its own.
- A search keeps punctuation and matches parts of words. "zug?" doesn't find "Zug", and "art" finds "restart".
- A hidden post with 2,500 highlighted emoji froze its topic for about 14 seconds for a moderator, and its repair screen for 18. Thirty posts of "Buy now!" 550 times took about 3 seconds more than usual. Other members' pages weren't slowed.

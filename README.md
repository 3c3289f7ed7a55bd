# Fix It and Repost

A forum where a post that goes too far is repaired instead of removed. A moderator hides it and marks the exact phrases, with a reason for each. Its author sees them highlighted, and is told as they type what will become of their repair. One that only deletes, and gets rid of every phrase, is back in its place at once. One that adds or rearranges words goes to a moderator, who sees the differences and approves or declines it.

People mask their swearing, so the six signs `* $ @ # % &` are part of a marked phrase: marking `a$$` marks all three characters, and no other "a". The limit is that they only count where the phrase has them, so "idiot" is still found in `*idiot*`. Other punctuation among a phrase's words is ignored, so marking `Idiot!` marks every "idiot".

A mark covers its words with or without a final 's, so marking "John Smith" also marks "John Smith's". **It doesn't cover plurals, other forms such as "l'idiot", look-alike letters or a word written in pieces,** such as "id iot". **A Korean particle makes another form, and so does a comma with more digits:** `김철수` doesn't mark `김철수는`, and `555-0134` doesn't mark `555-0134,555-0135`. A moderator has to mark each of those too, or it can come back with no review.

A post doesn't say what language it's in, so a mark counts i, ı, I and İ as one letter. **Marking the Turkish `sık` therefore marks `sik` too.**

"Delete them for me" takes the phrases out, drops stranded punctuation and gives a new first word its capital. Two rules protect what wasn't marked. A run of `. , ; : ! ?` stays if it has a space before it and touches something that's kept after it, as in `.5%` and `:)`. And no capital is given where the text up to the next space already has a capital, a `/` or an `@`, as in `mW` or a link. **Their limit is that they don't know what the text means.** `mm` still becomes `Mm`, and `example.com` becomes `Example.com`. The point is lost from `idiot.5%`, and a stray comma stays in `idiot ,the`. So an author should read the suggestion before reposting it.

"Quote", in a post's menu, puts its first 300 characters above a reply. The quote keeps those words through later edits. **It has a notice in their place while the post is hidden, once it's deleted, and if a repair has changed them.** The reply's author or a moderator can remove it. **A repaired reply also loses its quote for good as it returns, if the quote has one of its marked phrases,** even behind a notice. Unhiding the original keeps the quote.

A member may write 30 posts in any hour, topics and replies together, and apart from those send 30 reports. Edits, deletions and repairs aren't counted, and deleting a post earns nothing back. Moderators and admins have no limit, and a restart begins the counts afresh.

On the People screen, whoever may disable someone can also reset their name to "Member". **An invitation outlasts its sender's rights until it's withdrawn.** So when you demote or disable someone, withdraw any that they sent, above all one for a new admin.

The forum emails people when it's their turn. An author hears when their post is hidden and at each decision on it, and gets one reminder after 72 hours. A moderator hears when there's work waiting, at most once an hour, and when a post that they hid returns without a word that they hadn't marked. These mails have only fixed wording, counts and links. "Your account" has a switch that turns them off.

SPEC.md is the brief. NOTES.md has the rules, and any questions that are open.

## Starting it

    ADMIN_EMAIL=you@example.com ADMIN_PASSWORD=choose-your-own stet run --watch

Open http://127.0.0.1:8081 and sign in as that admin, who is also a moderator. Nobody moderates their own posts, so to try a repair, create a second account in a private window. The code to join is printed in the terminal, like all other mail. Admins appoint moderators on the People screen, and can demote or disable each other.

To check it, run `stet prove` and `stet test --scripts`. The tests and `--watch` need Node 22.15 or later, and a few tests need Chromium.

## What's proved

A *case* is the private record of a hidden post: its words, the marks and the repairs. A *clean* repair is one that returns with no review.

For every change that the server can make:

- A hidden post returns only by its author's clean repair, or because another moderator approved the waiting repair or unhid the original.
- Only a moderator hides a post or marks its phrases, and never their own. Each marked phrase is in the post, and the saved original never changes.
- Only its author writes, repairs, edits or deletes a post. One that has been repaired can't be edited.
- A reply that returns in other words than its original's has no marked phrase in its quote.
- A post keeps its topic, number, date and author.
- A quote is only saved with a new reply. It's the first 300 characters of a post that's shown in that topic, as it stands then, with "…" only if there's more. The saved quote never changes, and only the reply's author or a moderator removes it.
- Nobody uses up someone else's hourly allowance, or changes their mail switch.

About words and phrases:

- A post is split into words and signs. That drops nothing but spaces, keeps the rest in order, and never cuts between two letters or digits of a script that's written with spaces. An emoji such as 1️⃣ isn't one of those.
- A marked phrase is found wherever the post has the same words in a row, and nowhere else. **Where a word ends, and which words are the same, is only tested,** so a phrase that a reader can see may still be missed. REVIEWS.md has examples.
- The page works out highlights for just the places that were found, and leaves out none of the post.

About repairs:

- A repair is clean exactly when all of these hold:
  - It only deletes. It may also change spaces and line breaks, put one period or comma straight after a word, and change a word's first letter's case, its style of apostrophe or how its accents are encoded.
  - Every highlighted word and sign is among those deleted.
  - Each marked phrase is found in the original, and not in the repair, even beside a character that may be drawn as a box.
  - The original has no hidden character that could draw its letters backwards.
- The post as it was hidden is never a clean repair of itself.
- The server never refuses an author's clean repair, unless it's blank, too long or without its title. The post is shown at once, whatever the hourly limits.
- On the same terms, it never refuses a repair that needs a review, and saves it just as it was written.

About moderators:

- Hiding a post succeeds exactly when a moderator who isn't its author asks, the post still says what they were shown, and each phrase is in it. No other post is hidden.
- An approval publishes the very repair that the moderator was shown, and unhiding publishes the original. A decline hands the case back to its author, and a change of marks saves those that were sent.
- Those four are refused if the marks or the waiting repair aren't as the moderator was shown them. Otherwise any moderator but the author can unhide the post, or approve or decline a waiting repair.
- Resetting a name succeeds exactly when the person has a lower role or is a fellow admin, and still has the name that was shown. It makes that name "Member", and changes no other. That these are just the people whom the moderator could disable is only tested.

About quotes:

- A reply is refused for its quote exactly when the quoted post is missing, in another topic, hidden, deleted, or changed since it was chosen.
- Replying adds one post, with just its writer's words and the quote that they chose. It changes no other post, quote or case. An edit changes no quote.
- A clean or approved repair removes its reply's quote exactly when a marked phrase is found in the quote's saved words, or would be if a character that may be drawn as a box ended a word. It changes no other quote, and unhiding changes none.
- Removing a quote succeeds exactly when the reply's author or a moderator asks, and changes nothing but that quote.
- A quote has the quoted post's number, and that author's current name. It has its words whenever that post is shown, and at no other time. The exception is after a repair, when it only has them if quoting the post now would give the same ones. It says "Edited since" beside them exactly when the post has changed.
- Every edit counts as such a change. That a repair does, and nothing else, is only tested. So is that a topic puts each quote on the right reply, and leaves it off a reply that the reader can't see.

About the hourly limits:

- The limit refuses a topic, a reply or a report exactly when it's from a member who has 30 of its kind on record in the last hour. Each that a member gets saved is added to that record. That nothing else changes the record, and the wait that a member is told, are only tested.

About mail, only these parts are proved. What a mail says, who really gets it and when are only tested.

- The check before sending passes just those who have the switch on, aren't disabled and have accepted their invitation. A moderators' mail also needs that role.
- A moderator's own post is never saved as work to mail them about, and a report of it doesn't start or move their hour between mails. Reporting a post that's already listed saves no such work for anyone.
- Hiding and declining start the time to a reminder, and a change of marks leaves it alone. That time is cleared when the case stops waiting for its author.
- The check for a second look passes exactly when a repair's words aren't just the original's unhighlighted ones.

About privacy:

- Only a post's author and the moderators can look inside its case. The store's own rules and indexes read it too.
- Nothing that a member who isn't a moderator can look up depends on someone else's case, the words in a quote of a hidden or deleted post, any report, or the records behind the "work waiting" mail. That covers every screen's queries about the forum, and their refusals. It doesn't cover a repair's return, where a quote that goes shows that it had one of the reply's marked phrases.
- Hiding a post copies its words to no table but its case. Earlier quotes of it stay in the store, as they do after a deletion, but their words aren't sent.
- A repair that goes to review, a decline and a change of marks alter no table but the case and those that say when mail is due. The queue of mail isn't covered, so that no mail has hidden words is only tested.
- A moderator's list of reports has none about their own posts. That their counts leave those out too is only tested.

## Where the proofs stop

- They take Stet's store, sign-in and Unicode tables on trust, and say nothing of timing or of a call that panics. The rules about changes don't cover rows that an earlier release saved.
- The claims use the code's own idea of a word, so all of this is only tested:
  - Where a word ends, as in "can't", "1.5", Japanese or a row of emoji, and beside an invisible character or a pasted line break. A test takes the emoji, and the letters of twenty scripts without spaces, from Unicode's own lists.
  - Which words are the same, whatever their case, their kind of i or their final 's, and that the 's is highlighted with its word.
  - Where a phrase may have a space or a further `* $ @ # % &` in it.
  - Which characters are spaces, letters or invisible, or may be drawn as a box or backwards. A test measures in Chromium which characters are drawn.
- The claims about moderators, limits and privacy are on today's routes. A new query needs its own function in src/secrecy.stet, and a new way to write or hide a post needs its own claim.
- "What a moderator was shown" is what their page tells the server. That the page tells the truth, and draws the highlights that it worked out, is only tested.

## What's only tested

- That no reply to a write gives away a hidden word, a report or an email address, and that a moderator can't tell from a count or a refusal that their own post was reported. src/access.tests plays scenes with and without each secret, and compares the replies.
- That the lists, counts and searches show all that they should, and that editing a post or deleting a hidden one from an out-of-date screen is refused. src/model.tests compares the server with a plain model.
- What a mail says, who gets it and when, including the limit of one "work waiting" mail an hour. src/mail_model.tests compares the mail with a plain model, and src/delivery.tests tries outages, crashes, a slow relay and bad addresses.
- That a search ignores quotes, and that quoting and removing send no mail.
- Races, in which every two requests on a post, and drawn sets of four, have to get what some order of them would. Also lost replies, crashes and restarts.
- That "Phrase" gets what a moderator selects. src/hiding.tests drags in Chromium, and test/triple_click.mjs triple-clicks there. No other browser is tried.
- Accounts and roles, the forecast that an author sees as they type, "Delete them for me", and the rest of the page.

One rule is checked at run time, on every change, and isn't proved: only whoever may disable someone sets their name, and only to "Member" once they've joined.

## Reading the code

- share/ is used by both sides. Start with verdict.stet, which judges a repair.
- src/ is the server. state.stet and saved_case.stet are what it saves, rules.stet is what every change has to follow, access.stet says who may see and do what, and allowances.stet has the hourly limits.
- For quotes, saved_quote.stet is what's saved, when its words may be read and when a repair removes it, and quotes.stet chooses, shows and removes one.
- For mail about moderation, letters.stet has the wording, notices.stet the mail about one case, and alerts.stet the "work waiting" mail. delivery.stet hands each to the relay.
- site/src/ is the page, with a file for each screen. The house rules are in house_rules.stet.

The page uses Stet's look, data_table, diff_view, dialog, menus, tabs, toasts, tooltips and icons. It leaves out combobox, since the four ready-made reasons fit as buttons that are always in view. Topics, search results, reports and a member's repairs are lists and not data tables, since they're read as prose in one fixed order. People is the starter's list.

## Putting it online
Stet's pages are experimental, and `stet doc KNOWN.pages` lists their known bugs.

For a hosting service, run `stet release --verify --target x86_64-linux-gnu` and then `stet deploy docker`, which adds a Dockerfile and out/backup. Ship everything in out/, and give it these settings. `stet doc DEPLOY BACKUPS` has the rest.
- HOST=0.0.0.0 serves other machines, and PORT is 8080 by default. HOSTS lists the names that people call it by, separated by commas, such as notes.example.com or a router's nas.lan or nas.fritz.box. The server refuses any other, apart from an address or a local name such as localhost.
- STET_BEHIND_PROXY=https says that a proxy in front of it handles TLS. With no proxy, as on a local network, set it to `none`. Passwords and cookies then travel unencrypted.
- DATA is the folder that it saves in, which has to be on a disk that lasts. After the first start, set DATA_THERE=1, so that it won't start empty if that disk is missing. Back it up with `out/backup --from FOLDER --to NEW_FOLDER`, and never with cp.
- ADMIN_EMAIL and ADMIN_PASSWORD add an admin. Use an address that's yours, since its mail can reset the password. If no admin can sign in, a new address adds another.
- SMTP is the mail relay's HOST:PORT, and SMTP_LOGIN is user:password@HOST if it needs a login. MAIL_FROM is the sender's address, and SITE_URL is where a mail's links lead. Without them nobody can join, and mail about moderation is dropped. If the relay is down, that mail is tried for three days, and the log says when one is given up.

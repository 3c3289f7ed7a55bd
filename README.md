# Fix It and Repost

A forum where a post that goes too far is repaired instead of removed. A moderator hides it and marks the exact phrases, with a reason for each. Its author sees them highlighted, and is told as they type what will become of their repair. One that only deletes, and gets rid of every phrase, is back in its place at once. One that adds or rearranges words goes to a moderator, who sees the differences and approves or declines it.

People mask their swearing, so the six signs `* $ @ # % &` are part of a marked phrase: marking `a$$` marks all three characters, and no other "a". The limit is that they only count where the phrase has them, so "idiot" is still found in `*idiot*`. Other punctuation among a phrase's words is ignored, so marking `Idiot!` marks every "idiot".

A mark covers its words with or without a final 's, so marking "John Smith" also marks "John Smith's". **It doesn't cover plurals, other forms such as "l'idiot", look-alike letters or a word written in pieces,** such as "id iot". A moderator has to mark each of those too, or it can come back with no review.

"Quote", in a post's menu, puts its first 300 characters above a reply. The quote keeps those words through later edits. **It has a notice in their place while the post is hidden, once it's deleted, and if a repair has changed them.** The reply's author or a moderator can remove it.

A member may write 30 posts in any hour, topics and replies together, and apart from those send 30 reports. Edits, deletions and repairs aren't counted, and deleting a post earns nothing back. Moderators and admins have no limit, and a restart begins the counts afresh.

On the People screen, whoever may disable someone can also reset their name to "Member".

The forum emails people when it's their turn. An author hears when their post is hidden and at each decision on it, and gets one reminder after 72 hours. A moderator hears when there's work waiting, at most once an hour, and when a post that they hid returns without a word that they hadn't marked. These mails have only fixed wording, counts and links. "Your account" has a switch that turns them off.

SPEC.md is the brief. NOTES.md has the rules, and any questions that are open.

## Starting it

    ADMIN_EMAIL=you@example.com ADMIN_PASSWORD=choose-your-own stet run --watch

Open http://127.0.0.1:8081 and sign in as that admin, who is also a moderator. Nobody moderates their own posts, so to try a repair, create a second account in a private window. The code to join is printed in the terminal, like all other mail. Admins appoint moderators on the People screen, and can demote or disable each other.

To check it, run `stet prove` and `stet test`. The tests and `--watch` need Node 22.15 or later, and a few tests need Chromium.

## What's proved

For every change that the server can make:

- A hidden post returns only by its author's clean repair, or because another moderator approved the waiting repair or unhid the original.
- Only a moderator hides a post or marks its phrases, and never their own. Each marked phrase is in the post, and the saved original never changes.
- Only its author writes, repairs, edits or deletes a post. One that has been repaired can't be edited.
- A post keeps its topic, number, date and author.
- A quote is only saved with a new reply. It's the first 300 characters of what a post that's shown in that topic says at that moment, with "…" just if there's more. It never changes, and only the reply's author or a moderator removes it.
- Nobody uses up someone else's hourly allowance, or changes their mail switch.

About words and phrases:

- Splitting a text leaves out nothing but spaces, keeps the rest in order, and never cuts between two letters or digits of a script that's written with spaces.
- A marked phrase is found at every place where it is, and nowhere else. Each place begins with the phrase's first word or sign, and ends as soon as it has them all, with any final 's.
- The pieces that the page cuts a post into spell out the whole post, and just those places are highlighted.

About repairs:

- A repair is clean exactly when its words and signs are what's left by deleting some of the original's, every highlighted one is among those deleted, each marked phrase is in the original but not in the repair, even if the repair's words end at each character that may be drawn as a box, and the original has no direction override that could draw its letters backwards. All that it can add is spaces, and one period or comma straight after a word. A word may differ only in its first letter's case, the style of its apostrophes and how its accents are encoded.
- The post as it was hidden is never a clean repair of itself.
- The server never refuses an author's clean repair, if it's within the limits on length and keeps any title. The hourly limits don't come into it. It shows the post in the same change.
- Nor does it refuse such a repair that needs a review, which it saves just as it was written.

About moderators:

- A request to hide a post succeeds exactly when it's from a moderator who isn't the author, the post still says just what their page says it showed, and each phrase is in it. It hides no other post.
- An approval publishes the very repair that the moderator's page says it showed, and unhiding publishes the original. A decline hands the case back to its author, and a change of marks saves those that were sent.
- Approving, declining, unhiding and changing the marks are refused unless the marks and any waiting repair are still as the page says it showed them. A fair request for one of the first three is never refused.
- A request to reset a name succeeds exactly when the person has a lower role or is a fellow admin, and still has the name that the page says it showed. It makes that name "Member", and changes no other. That these are just the people whom they could disable is only tested.

About quotes:

- A reply that's otherwise fair is refused exactly when the post that it quotes is missing, in another topic, hidden, deleted or at another version than the one chosen. Every edit that changes a post raises its version. That a repair does too is only tested.
- Replying adds one post, with just its writer's words and the quote that they chose. It changes no other post, quote or case. An edit changes no quote.
- A request to remove a quote succeeds exactly when it's from the reply's author or a moderator, and changes nothing but that quote.
- A quote is shown with its post's number and its author's current name. It has its saved words exactly when that post is shown and, if it has been repaired, would be quoted in just those words today. They're marked "Edited since" exactly when its version has changed. That a topic puts each quote on the right reply, and leaves it off a reply that the reader can't see, is only tested.

About the hourly limits:

- A fair topic, reply or report is refused exactly when it's from a member who has 30 of its kind on record in the last hour. Each one of a member's that's saved goes on that record, which keeps the rest of the hour's. That nothing else changes the record, and the wait that a member is told, are only tested.

About mail:

- The test of who may be mailed passes just those who have the switch on, aren't disabled and have accepted their invitation, and for a moderators' mail, still have that role. That every mail is put to that test as it goes is only tested.
- A moderator's own post is never saved as work to mail them about, and a report of it is in neither their count nor the record of their hour. Reporting a post that's already listed saves no such work for anyone.
- Hiding and declining start the time to a reminder, and a change of marks leaves it alone. A case that stops waiting for its author loses its reminder in the same change.
- The test for a second look passes exactly when a repair's words aren't just the original's unhighlighted ones. That it's run when a post returns is only tested.

About privacy:

- Only a post's author and the moderators can look inside its *case*, which holds the hidden words, the marks and the repairs. The store's rules and indexes read it too.
- What a member who isn't a moderator is sent doesn't depend on what's in someone else's case, or on the words in a quote of a hidden or deleted post, or on any report, or on the records behind the "work waiting" mail. That covers each of the forum's queries, refusals included: the topic list, a topic, the quote above the reply box, a search, a case, the counts, their own repairs, the queues, the reports, both marking screens, their name and their mail switch.
- Hiding a post copies its words to no table but its case. Quotes that were made earlier stay in the store, as they do after a deletion, but aren't sent. A repair that goes to review, a decline and a change of marks alter nothing but the case and the tables of times that say when mail is due. The queue of mail isn't covered, but the code that sends it can't look inside a case.
- A moderator's list of reports has none about their own posts.

## Where the proofs stop

- They take Stet's store, sign-in and Unicode tables on trust, and say nothing of timing or of a call that panics. The rules about changes don't cover rows that an earlier release saved.
- The claims share a few definitions with the code, so those are only tested: which characters are spaces, letters or invisible, or may be drawn as a box, which words count as the same in a search for a phrase, which posts could be drawn backwards, and where a phrase may have a space or a further `* $ @ # % &` in it.
- Where a word ends, as in "can't", "1.5" or a row of emoji, is only tested. So is that an invisible character never splits a word or hides a phrase, and that a pasted line break ends a word. A test measures in Chromium which characters are drawn.
- That a word is the same with or without a final 's, and is highlighted with it, is only tested, on drawn phrases and posts.
- The claims about moderators, limits and privacy are on today's routes. A new query needs its own function in src/secrecy.stet, and a new way to write or hide a post needs its own claim.
- The server can't know what a moderator's screen showed. That the page sends what it showed, and draws the highlights that it worked out, is only tested.

## What's only tested

- That no reply to a write gives away a hidden word, a report or an email address, and that a moderator can't tell from a count or a refusal that their own post was reported. src/access.tests plays scenes with and without each secret, and compares the replies.
- That the lists, counts and searches show all that they should, and that editing a post or deleting a hidden one from an out-of-date screen is refused. src/model.tests compares the server with a plain model.
- What a mail says, who gets it and when, including the limit of one "work waiting" mail an hour. src/mail_model.tests compares the mail with a plain model, and src/delivery.tests tries outages, crashes, a slow relay and bad addresses.
- That a search ignores quotes, and that quoting and removing send no mail.
- Races, in which every two requests on a post, and drawn sets of four, have to get what some order of them would. Also lost replies, crashes and restarts.
- Accounts and roles, the forecast that an author sees as they type, "Delete them for me", and the rest of the page.

One rule is checked at run time, on every change, and isn't proved: only whoever may disable someone sets their name, and only to "Member" once they've joined.

## Reading the code

- share/ is used by both sides. Start with verdict.stet, which judges a repair.
- src/ is the server. state.stet and case.stet are what it saves, rules.stet is what every change has to follow, access.stet says who may see and do what, and allowances.stet has the hourly limits.
- For quotes, quote.stet is what's saved and when its words may be read, and quotes.stet chooses, shows and removes one.
- For mail about moderation, letters.stet has the wording, notices.stet the mail about one case, and alerts.stet the "work waiting" mail. delivery.stet hands each to the relay.
- site/src/ is the page, with a file for each screen. The house rules are in house_rules.stet.

The page uses Stet's look, data_table, diff_view, dialog, menus, tabs, toasts, tooltips and icons. It leaves out combobox, since the four ready-made reasons fit as buttons that are always in view. Topics, search results, reports and a member's repairs are lists and not data tables, since they're read as prose in one fixed order. People is the starter's list.

## Putting it online
Stet's pages are experimental, and `stet doc KNOWN.pages` lists their known bugs.

For a hosting service, run `stet release --verify --target x86_64-linux-gnu` and then `stet deploy docker`, which adds a Dockerfile and out/backup. Ship everything in out/, and give it these settings. `stet doc DEPLOY BACKUPS` has the rest.
- HOST=0.0.0.0 serves other machines, and PORT is 8080 by default. HOSTS lists the names that people call it by, separated by commas, such as notes.example.com or a router's nas.lan or nas.fritz.box. The server refuses any other, apart from an address or a local name such as localhost.
- STET_BEHIND_PROXY=https says that a proxy in front of it handles TLS. With no proxy, as on a local network, set it to `none`. Passwords and cookies then travel unencrypted.
- DATA is the folder that it saves in, which has to be on a disk that lasts. After the first start, set DATA_THERE=1, so that it won't start empty if that disk is missing. Back it up with `out/backup --from FOLDER --to NEW_FOLDER`, and never with cp.
- ADMIN_EMAIL and ADMIN_PASSWORD add an admin. Use an address that's yours, since its mail can reset the password. If no admin can sign in, a new address adds another.
- SMTP is the mail relay's HOST:PORT, and SMTP_LOGIN is user:password@HOST if it needs a login. MAIL_FROM is the sender's address, and SITE_URL is where a mail's links lead. Without them nobody can join, and mail about moderation is dropped. If the relay is down, that mail is tried for three days, and the log says when one is given up.

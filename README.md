# Fix It and Repost

This is a forum where a post that goes too far is repaired instead of removed. A moderator hides the post and marks the exact phrases that break the rules. If its author just deletes them, the post is back in its place at once. If they add or rearrange words, a moderator reads the repair first.

SPEC.md is the owner's brief, and NOTES.md has the rules in detail.

## Starting it

    ADMIN_EMAIL=you@example.com ADMIN_PASSWORD=choose-your-own stet run --watch

Open http://127.0.0.1:8081. That email and password are the first admin's, who is also a moderator. All mail is printed in the terminal instead of being sent.

To check the program, run `stet prove` and then `stet test --scripts`. The tests and `--watch` need Node 22.15 or later, and a few tests need Chromium.

## Taking a post from hidden to repaired

Nobody moderates their own post, so this takes the admin and two members. Give each their own browser profile, or sign out and in again between the steps.

1. Press "Create an account" to join as Ann, with the address ann@example.com. Her code to join is in the terminal. Do the same for Bo.
2. As Ann, press "New topic", and post this with the title `Bike lanes`:

       You utter fool, the lanes are empty all winter.

3. As the admin, open the topic, and choose "Mark and hide" from the post's menu. Type `You utter fool` under "Phrase", or select it in the post. Press "Name-calling" for the reason, and then "Hide post".
4. Each of the three now sees something different.
   - Bo finds a topic called "Hidden for repair". In place of the post it says "This post is hidden while its author repairs it."
   - The admin can still read the post, with `You utter fool` highlighted.
   - Ann is mailed "Your post has been hidden". She sees the same highlight, and a button that says "Fix it and repost".
5. As Ann, press that button. The reason is "Name-calling. Argue with the idea, not the person." Press "Delete them for me", which leaves:

       The lanes are empty all winter.

   The page says "You've only deleted words, so your post will be back at once." Press "Repost now".
6. All three see `Bike lanes` again, with the shorter post and the badge "Repaired".

Suppose that in step 5 Ann types `I think the lanes are empty all winter.` instead. She has added words, so the button says "Send for review", and the post stays hidden. The admin opens the topic and presses "Review the repair", sees what has changed, and presses "Approve" or "Decline".

## What else it does

Members can also edit, delete, search for and report posts. "Quote", in a post's menu, puts the start of that post above a reply. The forum mails an author about their hidden post, and a moderator when there's work waiting. "Your account" has a switch that turns that mail off. On the People screen, moderators invite and disable members and reset their names, and admins give out roles.

## Warnings

### For moderators

A mark covers its words everywhere in the post, in any case and with or without a final 's. **It doesn't cover any other form of them, and a form that isn't marked can come back with no review.** So check the highlights, and mark each form that they've missed. Here are some examples.

| Marking | Doesn't mark | Because it has |
|-|-|-|
| `idiot` | `idiots` or `l'idiot` | a plural or another form |
| `idiot` | `id iot` or `1diot` | a word in pieces, or a look-alike letter |
| `John Smith` | `John Smith'll` | an ending other than 's |
| `Acme Pills` | `Acme® Pills` | a symbol between the words |
| `555-0134` | `555-0134,555-0135` | a comma that joins more digits |
| `김철수` | `김철수는` | a Korean particle |
| `χαζός` | `ΧΑΖΟΣ` | Greek capitals, which drop their accents |

- **A mark may also cover more than you meant.** Most punctuation is ignored, so marking `Idiot!` marks every "idiot". A post doesn't say what language it's in, so i, ı, I and İ count as one letter, and marking the Turkish `sık` marks `sik` too.
- **The six signs `* $ @ # % &` are part of a phrase,** since people mask their swearing with them. Marking `a$$` marks all three characters, and no other "a". They only count where the phrase has them, so "idiot" is still found in `*idiot*`.
- **A quote keeps its words when its post is edited.** The reply's author or a moderator can remove it. A repaired reply loses its quote for good if that has a marked phrase, but an unhidden one keeps it.

### For admins

- **An invitation outlasts its sender's rights until it's withdrawn.** So when you demote or disable someone, withdraw any that they sent, above all one for a new admin.
- **Any admin can demote or disable the others.**

### For authors

**Read what "Delete them for me" suggests before you repost it,** since a repaired post can't be edited. It takes the phrases out, drops stranded punctuation and gives a new first word its capital. Two rules protect what wasn't marked.

1. A run of `. , ; : ! ?` stays if it has a space before it and touches something that's kept after it, as in `.5%` and `:)`.
2. No capital is given where the text up to the next space already has a capital, a `/` or an `@`, as in `mW` or a link.

The rules don't know what the text means. So `mm` still becomes `Mm`, and `example.com` becomes `Example.com`. The point is lost from `idiot.5%`, and a stray comma stays in `idiot ,the`.

## What's proved

`stet prove` shows that these hold for every input. A *case* is the private record of a hidden post, with its words, marks and repairs. A *clean* repair is one that returns with no review.

**Hiding and returning**

- Only a moderator hides a post or marks its phrases, and never their own. Each marked phrase is in the post, and the saved original never changes.
- A hidden post returns only by its author's clean repair, or because another moderator approved the waiting repair or unhid the original. It keeps its topic, number, date and author.
- Only its author writes, repairs, edits or deletes a post, and one that has been repaired can't be edited.
- Hiding, approving, declining, unhiding and changing the marks are refused if the post, its marks or its waiting repair aren't as the moderator was shown them. An approval publishes the very repair that they saw.

**Judging a repair**

- A clean repair only deletes, and leaves no marked phrase and no highlighted word or sign. It may also change the spacing, put one period or comma straight after a word, and change a word's first letter's case, its style of apostrophe or how its accents are encoded.
- Every such repair is clean, with three exceptions: a mark isn't found in the original, the original could be drawn backwards, or a phrase could be read beside a character that may be drawn as a box.
- If a repair isn't blank, too long or without its title, the server shows a clean one at once, and saves one that needs a review just as it was written.
- A phrase is found wherever the post has the same words in a row, and nowhere else, though which words are the same is only tested. The page works out its highlights for just those places.

**Privacy**

- Only a post's author and the moderators can look inside its case, and hiding a post copies its words to no other table. Earlier quotes of it stay in the store.
- No query about the forum tells an ordinary member anything that depends on someone else's case, on a report, or on the words in a quote of a hidden or deleted post. This doesn't cover writes. A quote that goes as its reply returns does show that it had a marked phrase.
- A moderator's list of reports has none about their own posts.

**Quotes, limits and mail**

- A quote is the first 300 characters of a post that was shown in its topic. It never changes, and only the reply's author or a moderator removes it.
- A quote's words are withheld while its post is hidden or deleted. After a repair, they're only given if a new quote would have the same ones.
- A reply that returns in new words has no marked phrase in its quote.
- The hourly limit refuses a post or a report exactly when it's from a member who has 30 of that kind on record in the last hour. Nobody uses up someone else's allowance, or changes their mail switch.
- The check before a mail about moderation passes just those who have the switch on, aren't disabled and have accepted their invitation. A moderators' mail also needs that role.

There are smaller claims too, each at the top of the function that it's about.

The proofs take Stet's store, sign-in and Unicode tables on trust. They say nothing of timing, of a call that panics, or of rows that an earlier release saved. The claims about moderators, limits and privacy are on today's routes, so a new route needs its own.

## What's only tested

- **Where a word ends, and which words are the same, are only tested.** The proofs use the code's own idea of a word, a space, an invisible character and a masked word. So they can't rule out a missed phrase, like those in the table above.
- The page is only tested, apart from working out the highlights. That includes drawing them, the forecast that an author sees as they type, "Delete them for me", copying a selection into "Phrase", and telling the server the truth about what a moderator was shown. Chromium is the only real browser that's tried.
- It's only tested that no reply to a write gives away a hidden word, a report or an email address, and that no count or refusal tells a moderator that their own post was reported.
- What a mail says, who really gets it and when are only tested, against a plain model and through outages and crashes. That includes keeping hidden words out of mail.
- The lists, counts and searches are compared with a plain model. Putting each quote on the right reply, and hiding it with that reply, are only tested too.
- Accounts and roles, keeping the hourly record, races, lost replies and restarts are only tested.

One rule is checked on every change as the server runs, and isn't proved: only whoever may disable someone sets their name, and only to "Member" once they've joined.

## Reading the code

The server is in src/, the page is in site/src/, and both use share/. Start with share/verdict.stet, which judges a repair. AGENTS.md says where everything else is, and what to keep to when you change it.

The page uses Stet's look, data_table, diff_view, dialog, menus, tabs, toasts, tooltips and icons. It leaves out combobox, since the four ready-made reasons fit as buttons that are always in view. Topics, search results, reports and a member's repairs are lists and not data tables, since they're read as prose in one fixed order. People is the starter's list.

## Putting it online
Stet's pages are experimental, and `stet doc KNOWN.pages` lists their known bugs.

For a hosting service, run `stet release --verify --target x86_64-linux-gnu` and then `stet deploy docker`, which adds a Dockerfile and out/backup. Ship everything in out/, and give it these settings. `stet doc DEPLOY BACKUPS` has the rest.
- HOST=0.0.0.0 serves other machines, and PORT is 8080 by default. HOSTS lists the names that people call it by, separated by commas, such as notes.example.com or a router's nas.lan or nas.fritz.box. The server refuses any other, apart from an address or a local name such as localhost.
- STET_BEHIND_PROXY=https says that a proxy in front of it handles TLS. With no proxy, as on a local network, set it to `none`. Passwords and cookies then travel unencrypted.
- DATA is the folder that it saves in, which has to be on a disk that lasts. After the first start, set DATA_THERE=1, so that it won't start empty if that disk is missing. Back it up with `out/backup --from FOLDER --to NEW_FOLDER`, and never with cp.
- ADMIN_EMAIL and ADMIN_PASSWORD add an admin. Use an address that's yours, since its mail can reset the password. If no admin can sign in, a new address adds another.
- SMTP is the mail relay's HOST:PORT, and SMTP_LOGIN is user:password@HOST if it needs a login. MAIL_FROM is the sender's address, and SITE_URL is where a mail's links lead. Without them nobody can join, and mail about moderation is dropped. If the relay is down, that mail is tried for three days, and the log says when one is given up.

# Fix It and Repost

A forum where a post that goes too far is repaired instead of removed. A moderator hides it and marks the exact phrases, with a reason for each. Its author sees them highlighted, and is told as they type what will become of their repair. One that only deletes, and gets rid of every phrase, is back in its place at once. One that adds or rearranges words goes to a moderator, who sees the differences and approves or declines it.

People mask their swearing, so the six signs `* $ @ # % &` are part of a marked phrase: marking `a$$` marks all three characters, and no other "a". The limit is that they only count where the phrase has them, so "idiot" is still found in `*idiot*`. Other punctuation among a phrase's words is ignored, so marking `Idiot!` marks every "idiot".

SPEC.md is the brief. NOTES.md has the rules, and any questions that are open.

## Starting it

    ADMIN_EMAIL=you@example.com ADMIN_PASSWORD=choose-your-own stet run --watch

Open http://127.0.0.1:8081 and sign in as that admin, who is also a moderator. Nobody moderates their own posts, so to try a repair, create a second account in a private window. The code to join is printed in the terminal. Admins appoint moderators on the People screen, and can demote or disable each other.

To check it, run `stet prove` and `stet test`. The tests and `--watch` need Node 22.15 or later, and a few tests need Chromium.

## What's proved

For every change that the server can make:

- A hidden post returns only by its author's clean repair, or because another moderator approved the waiting repair or unhid the original.
- Only a moderator hides a post or marks its phrases, and never their own. Each marked phrase is in the post, and the saved original never changes.
- Only its author writes, repairs, edits or deletes a post. One that has been repaired can't be edited.
- A post keeps its topic, number, date and author.

About repairs:

- A repair is clean exactly when its words are what's left by deleting some of the original's, every highlighted word and sign is among those deleted, and no marked phrase is in it. A period or a comma may follow any word. Splitting a text into words, deciding which spellings and punctuation count as the same, deciding which signs belong to a phrase, and finding what's highlighted are only tested.
- The server never refuses an author's clean repair, if it's within the limits on length and keeps any title. It shows the post in the same change.
- An approval publishes the very repair that the moderator's page says it showed.

About privacy:

- Only a post's author and the moderators can look inside its *case*, which holds the hidden words, the marks and the repairs. What anyone else is sent for a topic or a case doesn't depend on what's in it.

The proofs take Stet's store and sign-in on trust.

## What's only tested

- That no other reply, such as a search or a list, gives away a hidden word, and that only moderators read reports.
- That a hiding, a decline or an edit from an out-of-date screen is refused.
- Races, lost replies, crashes and restarts.
- Accounts and roles, and everything on the page.

## Reading the code

- share/ is used by both sides. Start with verdict.stet, which judges a repair.
- src/ is the server. state.stet and case.stet are what it saves, rules.stet is what every change has to follow, and access.stet says who may see and do what.
- site/src/ is the page, with a file for each screen. The house rules are in house_rules.stet.

The page uses Stet's look, data_table, diff_view, dialog, menus, tabs, toasts, tooltips and icons. It leaves out combobox, since the four ready-made reasons fit as buttons that are always in view. Topics, search results, reports and a member's repairs are lists and not data tables, since they're read as prose in one fixed order. People is the starter's list.

## Putting it online
Stet's pages are experimental, and `stet doc KNOWN.pages` lists their known bugs.

For a hosting service, run `stet release --verify --target x86_64-linux-gnu` and then `stet deploy docker`, which adds a Dockerfile and out/backup. Ship everything in out/, and give it these settings. `stet doc DEPLOY BACKUPS` has the rest.
- HOST=0.0.0.0 serves other machines, and PORT is 8080 by default. HOSTS lists the names that people call it by, separated by commas, such as notes.example.com or a router's nas.lan or nas.fritz.box. The server refuses any other, apart from an address or a local name such as localhost.
- STET_BEHIND_PROXY=https says that a proxy in front of it handles TLS. With no proxy, as on a local network, set it to `none`. Passwords and cookies then travel unencrypted.
- DATA is the folder that it saves in, which has to be on a disk that lasts. After the first start, set DATA_THERE=1, so that it won't start empty if that disk is missing. Back it up with `out/backup --from FOLDER --to NEW_FOLDER`, and never with cp.
- ADMIN_EMAIL and ADMIN_PASSWORD add an admin. Use an address that's yours, since its mail can reset the password. If no admin can sign in, a new address adds another.
- SMTP is the mail relay's HOST:PORT, and SMTP_LOGIN is user:password@HOST if it needs a login. MAIL_FROM is the sender's address, and SITE_URL is where a mail's links lead.

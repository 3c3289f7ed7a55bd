@import "stet/look";

/* The build works out the page's colors from this one. `stet doc PAGE-PARTS.look` has the other settings, and the classes. */
@palette { color: #2f55a4; gray: warm }

/* The forum looks like an editor's desk, with a blue pencil, a highlighter and words set in serif. */
:root {
  --font-prose: Charter, "Bitstream Charter", "Iowan Old Style", Georgia, serif;
  --font-heading: var(--font-prose);
}

.sign-in { width: 100%; max-width: 24rem; margin-inline: auto }
.signed-out { visibility: hidden }
.sign-in-again { width: 26rem; border: 0; background: none; box-shadow: none }
.sign-in-again[open] { display: grid; gap: 1rem }
.sign-in-again > .row { order: -1 }
.sign-in-again::backdrop { background: var(--background) }
fieldset[name=code] { display: contents }

/* What members write, wherever it's shown or typed. */
.prose { font-family: var(--font-prose); font-size: 1.075rem; line-height: 1.6; overflow-wrap: anywhere }
p.prose { white-space: pre-wrap }
textarea.tall { min-height: 11rem }
.excerpt { overflow: hidden; text-overflow: ellipsis; white-space: nowrap; color: var(--muted-foreground) }
h1, h2 { overflow-wrap: anywhere }

/* A screen that's mostly reading keeps its lines short. */
main:has(> .reading) { max-width: 52rem }

@import "stet/look";

/* The build works out the page's colors from this one. `stet doc PAGE-PARTS.look` has the other settings, and the classes. */
@palette { color: #2f55a4; gray: warm }

/* The forum looks like an editor's desk, with a blue pencil, a highlighter and words set in serif. */
:root {
  --font-prose: Charter, "Bitstream Charter", "Iowan Old Style", Georgia, serif;
  --highlighter: light-dark(#ffe27a, #6e5400);
  --font-heading: var(--font-prose);
}

.sign-in { width: 100%; max-width: 24rem; margin-inline: auto }
.signed-out { visibility: hidden }
.sign-in-again { width: 26rem; border: 0; background: none; box-shadow: none }
.sign-in-again[open] { display: grid; gap: 1rem }
.sign-in-again > .row { order: -1 }
.sign-in-again::backdrop { background: var(--background) }
fieldset[name=code] { display: contents }

/* What members write, wherever it's shown or typed. */
.prose { font-family: var(--font-prose); font-size: 1.075rem; line-height: 1.6; overflow-wrap: anywhere }
p.prose { white-space: pre-wrap }
textarea.tall { min-height: 11rem }
.excerpt { overflow: hidden; text-overflow: ellipsis; white-space: nowrap; color: var(--muted-foreground) }
h1, h2 { overflow-wrap: anywhere }

/* A screen that's mostly reading keeps its lines short. */
main:has(> .reading) { max-width: 52rem }
main:has(> .reading) form { max-width: none }
main:has(> .welcome) { max-width: 60rem }
main > hgroup { margin-bottom: 1.5rem }
form > footer { justify-content: start; padding-top: 0; border-top: 0 }
.alert { max-width: none; margin-block: 0; overflow-wrap: anywhere }
main > .alert { margin-bottom: 1.5rem }

/* A post beside the tools for working on it. */
.desk { display: grid; grid-template-columns: repeat(auto-fit, minmax(min(22rem, 100%), 1fr)); gap: 2rem; align-items: start }
.desk h2 { font: 600 0.75rem/1.5 var(--font-sans); letter-spacing: 0.06em; text-transform: uppercase; color: var(--muted-foreground) }
.marks { display: grid; gap: 0.875rem; margin: 0; padding: 1rem 0 0; border-top: 1px solid var(--border); list-style: none }
.second-thoughts { margin-top: 0.5rem; padding-top: 0.75rem; border-top: 1px solid var(--border) }
.hint { display: flex; align-items: center; gap: 0.5rem }

/* A row of a list that has a heading, an excerpt and a byline. */
.entry { align-items: start; flex-wrap: nowrap; padding-block: 1rem }
.entry > div { min-width: 0; flex: 1 }
.entry :is(h2, h3) { margin: 0 0 0.125rem; font: 700 1.25rem/1.3 var(--font-prose); letter-spacing: 0; overflow-wrap: anywhere }
.entry :is(h2, h3) a { color: inherit; text-decoration: none }
.entry :is(h2, h3) a:hover { color: var(--primary-text); text-decoration: underline }

/* A title may have nothing to draw, so its link fills the line. */
.entry :is(h2, h3) a, .row-link { display: block; min-height: 1lh }

.refusal { max-width: 36rem; margin-inline: auto; padding: 3rem 1rem; text-align: center }

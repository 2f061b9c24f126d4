@import "stet/look";

/* The build works out the page's colors from this one. `stet doc PAGE-PARTS.look` has the other settings, and the classes. */
@palette { color: #0d6672; gray: warm }

:root {
  --font-size: 15px;
  --radius: 10px;
  --night: #12303f;
  --tint: #1595a61c;
}

h1 { font-size: clamp(1.5rem, 4vw, 2rem); letter-spacing: -.02em; overflow-wrap: anywhere }
p, dl { margin-block: 0 }
hgroup p { margin-top: .25rem; max-width: none }
main.flow > * { margin-block: 0 1.5rem }
.account-menu { margin-inline-start: auto }
.count { min-width: 1.25rem; padding-inline: .3125rem; border-radius: 1rem; background: #f3b64c; color: #2b1d00; font-size: .75rem; font-weight: 700; line-height: 1.25rem; text-align: center }
@media (width < 48rem) {
  nav a { position: relative }
  .count { position: absolute; inset: .125rem auto auto calc(50% + .5rem) }
}
.alert { max-width: none }
.price { font-size: 1.375rem; font-weight: 700; letter-spacing: -.01em; white-space: nowrap }

/* A browser would give each line of a field its own direction, where the saved text has just one. */
textarea[dir=auto] { unicode-bidi: isolate }

.hint { display: block; margin-top: .25rem; color: var(--muted-foreground) }
.fields { display: grid; grid-template-columns: repeat(auto-fit, minmax(max(8.5rem, 30%), 1fr)); gap: 1rem; align-items: start }
.with-aside { display: grid; grid-template-columns: minmax(0, 1fr) minmax(0, 26rem); gap: 1.5rem; align-items: start }
form:has(> .with-aside) { max-width: none }
@media (width < 52rem) { .with-aside { grid-template-columns: minmax(0, 1fr) } }

.list.card li { align-items: center }
.list.card { padding-block: .25rem }
.spread { justify-content: space-between }
.tight { --gap: .5rem }
.terms { font-size: 1.375rem; font-weight: 700; letter-spacing: -.01em }
.proposal { max-width: none }
.day-slider { display: flex; flex-wrap: wrap; justify-content: space-between; color: var(--muted-foreground) }
.day-slider input { flex: 0 0 100%; max-width: none }

/* A link that makes the whole of its card clickable. */
li:has(.covers) { position: relative }
.covers { color: inherit; text-decoration: none }
.covers::after { content: ""; position: absolute; inset: 0 }

/* The foot of a card, which looks like the stub of a boarding pass. */
.stub { display: flex; flex-wrap: wrap; justify-content: space-between; gap: .5rem 1rem; margin: 0; padding: .75rem 1rem; border-top: 2px dashed var(--border) }
.stub dt { color: var(--muted-foreground); font-size: .8125rem; font-weight: 400 }
.stub dd { margin: 0; font-weight: 600 }

.sign-in { width: 100%; max-width: 24rem; margin-inline: auto }
.signed-out { visibility: hidden }
.sign-in-again { width: 26rem; border: 0; background: none; box-shadow: none }
.sign-in-again[open] { display: grid; gap: 1rem }
.sign-in-again > .row { order: -1 }
.sign-in-again::backdrop { background: var(--background) }
fieldset[name=code] { display: contents }

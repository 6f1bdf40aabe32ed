@import "stet/look";

@palette { color: #0b6b4f; gray: warm }

:root {
  --font-size: 1rem;
  --font-heading: Georgia, "Noto Serif", "DejaVu Serif", serif;
  --background: light-dark(#faf7f1, #12110f);
}

/* Each language has a color, which always comes with its name. */
.in-zulu { --hue: 155 }
.in-xhosa { --hue: 28 }
.in-afrikaans { --hue: 68 }
.in-sepedi { --hue: 350 }
.in-english { --hue: 258 }
.in-tswana { --hue: 225 }
.in-sotho { --hue: 305 }
.in-tsonga { --hue: 100 }
.in-swati { --hue: 190 }
.in-venda { --hue: 328 }
.in-ndebele { --hue: 128 }

* {
  --language: oklch(.62 .14 var(--hue));
  --language-text: light-dark(oklch(.4 .1 var(--hue)), oklch(.86 .09 var(--hue)));
  --language-tint: light-dark(oklch(.95 .035 var(--hue)), oklch(.29 .045 var(--hue)));
}

/* These cards space their parts with gaps, in place of an article's margins. */
:is(.notice-card, .notice, .job, .language-panel) :is(header, h1, h2, p) { margin-block: 0 }

.chips { display: flex; flex-wrap: wrap; align-items: center; gap: .375rem }

.language-tag {
  padding: .125rem .5rem;
  border-radius: 1rem;
  background: var(--language-tint);
  color: var(--language-text);
  font-size: .8125rem;
  font-weight: 600;
  white-space: nowrap;
}

.caption, .dateline {
  display: flex;
  flex-wrap: wrap;
  align-items: center;
  gap: .25rem .625rem;
  color: var(--muted-foreground);
  font-size: .8125rem;
}

/* The frame */
.shell > header {
  border-bottom: 4px solid;
  border-image: repeating-linear-gradient(
    115deg,
    #0b6b4f 0 18px, #f2b632 0 36px, #c8402f 0 54px, #27509b 0 72px, #222 0 90px
  ) 4;
}

.back { display: inline-flex; align-items: center; gap: .375rem; width: fit-content; text-decoration: none }
.shell > header .brand { font-family: var(--font-heading); font-size: clamp(.875rem, 3vw, 1.0625rem); line-height: 1.15 }
.account-link { display: flex; align-items: center; gap: .5rem; color: inherit; text-decoration: none }
.with-aside { display: grid; gap: 1rem; grid-template-columns: minmax(0, 1fr); align-items: start }

@media (min-width: 56rem) {
  .with-aside { grid-template-columns: minmax(0, 1fr) 20rem; gap: 2.5rem }
}

/* Ranking languages */
.language-panel { display: grid; gap: .625rem }

@media (min-width: 56rem) {
  .language-panel { order: 1 }
  .language-panel :is(.unfold, .summary) { display: none }
}

@media (max-width: 55.99rem) {
  .language-panel.folded > .stack, .language-panel:not(.folded) > .summary { display: none }
}

.ranking { counter-reset: rank }
.ranked-language { display: flex; flex: 1; align-items: center; gap: .625rem; font-weight: 600 }
.ranked-language > button { margin-inline-start: auto }
.ranked-language::before {
  counter-increment: rank;
  content: counter(rank);
  display: grid;
  place-items: center;
  width: 1.625rem;
  aspect-ratio: 1;
  border-radius: 50%;
  background: var(--language-tint);
  color: var(--language-text);
  font-size: .8125rem;
}

/* Reading notices */
.welcome { padding-bottom: .75rem }
.welcome h1 { font-size: clamp(1.75rem, 5vw, 2.5rem) }
.notice-placeholder { height: 12rem }
.urgent { border-top: 4px solid var(--destructive) }
.phone { position: relative; font-weight: 700; white-space: nowrap }

.notice-card { position: relative; display: grid; gap: .625rem; overflow-wrap: anywhere }
.notice-card:hover { box-shadow: 0 2px 12px #0002 }
.notice-card h2 { font-family: var(--font-heading); font-size: 1.3125rem; line-height: 1.3 }
.notice-card h2 a { color: inherit; text-decoration: none }
.notice-card h2 a::after { content: ""; position: absolute; inset: 0 }
.notice-card footer { display: flex; flex-wrap: wrap; justify-content: space-between; gap: .5rem; margin-top: .25rem }

.beads { display: flex; flex-wrap: wrap; gap: 2px; margin-inline-end: .25rem }
.beads i { width: .75rem; height: .75rem; border-radius: 50%; background: var(--language) }

.notice { display: grid; gap: 1.5rem; padding: clamp(1rem, 4vw, 2.25rem) }
.passage { display: grid; gap: .5rem; padding-inline-start: 1rem; border-inline-start: 4px solid var(--language) }
.words { white-space: pre-line; overflow-wrap: anywhere }
p.words { font-size: 1.125rem; line-height: 1.6 }
h1.words { font-size: clamp(1.5rem, 4vw, 2rem); line-height: 1.2 }
.original { color: var(--muted-foreground); white-space: pre-line; overflow-wrap: anywhere }
.held-back { display: inline-flex; align-items: center; gap: .25rem }

@media print {
  .language-panel, .notice-links, .notice > label { display: none }
  .with-aside { display: block }
}

/* The editors' desk */
.beads .hollow { background: none; box-shadow: inset 0 0 0 1px var(--input) }
.new-notice { max-width: 46rem }
.new-notice textarea { min-height: 12rem }
.manuscript { display: grid; gap: .75rem }
.manuscript > li { border-radius: .75rem }
.manuscript .paragraph { border: 0; box-shadow: none; background: none; padding: 1rem .5rem }
.publishing > :is(button, .button) { width: 100% }
.times h2 { font-size: 1.125rem }
.saved-times { display: grid; font-size: .875rem }
.time-field { display: grid; grid-template-columns: minmax(0, 1fr) auto; align-items: end; gap: .25rem }
.time-field > button { grid-area: 1 / 2 }
.time-field .field-error { grid-column: 1 / -1 }
.paragraph { flex: 1; min-width: 0 }
.heading p.words { font-family: var(--font-heading); font-size: 1.375rem; font-weight: 600; line-height: 1.3 }
.statuses { flex: 1 1 12rem }

.meaning-question { display: grid; gap: .5rem; grid-template-columns: repeat(auto-fit, minmax(14rem, 1fr)) }
.meaning-question label { align-items: start; padding: .75rem; border: 1px solid var(--border); border-radius: var(--radius) }
.meaning-question label:has(:checked) { border-color: var(--primary); background: var(--accent) }
.meaning-question span { display: grid; gap: .125rem }
.meaning-question .field-error { grid-column: 1 / -1 }

/* Translating */
.gap { display: grid; padding-block: .25rem }
.helps { display: inline-flex; align-items: center; gap: .625rem }
.helps strong { min-width: 2ch }
.bar { width: 6rem; height: .5rem; border-radius: 1rem; background: var(--muted); overflow: hidden }
.bar i { display: block; height: 100%; background: var(--language) }

.job h2 { flex: none; margin: 0; font-family: var(--font-sans); font-size: .875rem }
.side-by-side { display: grid; gap: 1rem 2rem; grid-template-columns: minmax(0, 1fr); align-items: start }
.side-by-side textarea { min-height: 7rem; font-size: 1.0625rem }
.translated { white-space: pre-line; overflow-wrap: anywhere }
.passage.stale { border-inline-start: 4px dotted var(--input); color: var(--muted-foreground) }
.phone-checks:empty { display: none }
.since { padding: .75rem; border-radius: var(--radius); background: var(--muted) }

.offer {
  display: grid;
  gap: .375rem;
  justify-items: start;
  padding: .75rem;
  border: 1px solid var(--border);
  border-radius: var(--radius);
  overflow-wrap: anywhere;
}

.offer h3 { margin: 0; font-family: var(--font-sans); font-size: .875rem }

.interrupted {
  display: grid;
  gap: .625rem;
  justify-items: start;
  padding: 1rem;
  border-radius: var(--radius);
  background: light-dark(#fdf3d7, #3a2f12);
}

@media (min-width: 48rem) {
  .side-by-side { grid-template-columns: repeat(2, minmax(0, 1fr)) }
}

/* A paragraph's history */
.history { width: 56rem }
.history > .side-by-side { margin-top: 1rem }
.family-tree { max-height: 50vh }
.family-tree .badge { margin-inline-start: .5rem }

/* Signing in */
.sign-in { width: 100%; max-width: 24rem; margin-inline: auto }
.signed-out { visibility: hidden }
.sign-in-again { width: 26rem; border: 0; background: none; box-shadow: none }
.sign-in-again[open] { display: grid; gap: 1rem }
.sign-in-again > .row { order: -1 }
.sign-in-again::backdrop { background: var(--background) }
fieldset[name=code] { display: contents }

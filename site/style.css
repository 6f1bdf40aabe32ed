@import "stet/look";

@palette { color: #0b6b4f; gray: warm }

:root { --font-size: 1rem; --font-heading: Georgia, "Noto Serif", "DejaVu Serif", serif }

/* Each language has a color, which always comes with its name. */
.in-zulu { --hue: 155 }
.in-xhosa { --hue: 28 }
.in-afrikaans { --hue: 68 }
.in-sepedi { --hue: 350 }
.in-english { --hue: 258 }
.in-tswana { --hue: 225 }
.in-sotho { --hue: 305 }
.in-tsonga { --hue: 100 }
.in-swati { --hue: 190 }
.in-venda { --hue: 328 }
.in-ndebele { --hue: 128 }

* {
  --language: oklch(.62 .14 var(--hue));
  --language-text: light-dark(oklch(.4 .1 var(--hue)), oklch(.86 .09 var(--hue)));
  --language-tint: light-dark(oklch(.95 .035 var(--hue)), oklch(.29 .045 var(--hue)));
}

.chips { display: flex; flex-wrap: wrap; align-items: center; gap: .375rem }

/* The frame */
.shell > header .brand { font-family: var(--font-heading) }
.account-link { display: flex; align-items: center; gap: .5rem; color: inherit; text-decoration: none }
.with-aside { display: grid; gap: 2rem; grid-template-columns: minmax(0, 1fr); align-items: start }

@media (min-width: 56rem) {
  .with-aside { grid-template-columns: minmax(0, 1fr) 20rem; gap: 2.5rem }
}

/* Ranking languages */
.ranking { counter-reset: rank }
.ranked-language { display: flex; flex: 1; align-items: center; gap: .625rem; font-weight: 600 }
.ranked-language > button { margin-inline-start: auto }
.ranked-language::before {
  counter-increment: rank;
  content: counter(rank);
  display: grid;
  place-items: center;
  width: 1.625rem;
  aspect-ratio: 1;
  border-radius: 50%;
  background: var(--language-tint);
  color: var(--language-text);
  font-size: .8125rem;
}

/* Signing in */
.sign-in { width: 100%; max-width: 24rem; margin-inline: auto }
.signed-out { visibility: hidden }
.sign-in-again { width: 26rem; border: 0; background: none; box-shadow: none }
.sign-in-again[open] { display: grid; gap: 1rem }
.sign-in-again > .row { order: -1 }
.sign-in-again::backdrop { background: var(--background) }
fieldset[name=code] { display: contents }

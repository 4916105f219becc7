@import "stet/look";

@palette { color: #4c7a2c; gray: warm }

:root {
  --font-heading: "Iowan Old Style", Charter, "Bitstream Charter", Georgia, serif;
  --font-size: 14px;
  --radius: 8px;
  --background: var(--card);
  --paper: light-dark(#f6f3ea, #15160f);
  --rule: color-mix(in oklab, var(--border) 65%, transparent);
  --caution: light-dark(#8a4b00, #f2b765);
  --old-stock: light-dark(#7d7765, #a8a28e);
}

html, body { background: var(--paper) }
h1, h2, h3 { font-family: var(--font-heading); font-variant-numeric: lining-nums }

/* An element that stands for a candidate sets --hue, and what's in it uses --tint. */
.tinted { --tint: light-dark(oklch(0.64 0.14 var(--hue)), oklch(0.74 0.13 var(--hue))) }
.tinted.house { --tint: var(--old-stock) }

.page { --gutter: max(clamp(0.75rem, 2vw, 1.5rem), (100vw - 88rem) / 2) }
.page > main { padding: 1.1rem var(--gutter) 3rem }

.masthead {
  display: flex;
  flex-wrap: wrap;
  align-items: center;
  gap: 0.4rem 0.7rem;
  padding: 0.6rem var(--gutter);
  background: #22331a;
  color: #f6f3ea;
}

.masthead > svg { width: 2rem; height: 2rem; color: #b7d97a }
.masthead h1 { font-size: 1.2rem; line-height: 1.2 }
.masthead p { margin: 0; color: #c5d1b4; font-size: 0.8rem }
.masthead hgroup { flex: 1 1 0; min-width: 0; overflow-wrap: anywhere }
.masthead [role=tablist] { margin: 0 1rem; border: 0; box-shadow: none }
[role=tabpanel] { margin: 0; padding: 0 }

@media (max-width: 56rem) {
  .masthead { column-gap: 0.4rem }
  .masthead [role=tablist] { order: 1; width: 100%; margin: 0 }
}

/* Six tabs fit a phone only if they give up their spacing. */
@media (max-width: 30rem) {
  .masthead [role=tablist] { justify-content: space-between; gap: 0 }
}

@media print {
  .unprinted, .page:has(.whole-plan) > .masthead { display: none !important }
  :is(html, body):has(.whole-plan) { background: none; color-scheme: light }
  /* Chromium may split a grid's item across pages, even one that asks to be kept whole. */
  .screen.whole-plan { display: block }
  .whole-plan > :is(.pair, hgroup) { margin-top: 0.9rem }
  .whole-plan .panel { break-inside: avoid }
  .whole-plan .panel .figure { text-decoration: none }
}

.screen { display: grid; grid-template-columns: minmax(0, 1fr); gap: 0.9rem }
.screen-title { display: flex; flex-wrap: wrap; align-items: center; gap: 0.5rem }
.screen-title hgroup { flex: 1 1 22rem }
.screen-title h2 { font-size: 1.55rem; line-height: 1.2; overflow-wrap: anywhere }

.unknown { color: var(--caution); font-style: italic; font-weight: 400 }

.panel {
  padding: 0.7rem 1rem;
  border: 1px solid var(--border);
  border-radius: var(--radius);
  background: var(--card);
}

.panel.stack { --gap: 0.7rem }
.panel h3 { margin: 0; font-size: 1.1rem }

.swatch { color: var(--foreground) }

.swatch::before {
  content: "";
  display: inline-block;
  width: 0.7em;
  height: 0.7em;
  margin-right: 0.35em;
  border-radius: 2px;
  background: var(--tint);
}

.pair {
  display: grid;
  grid-template-columns: repeat(auto-fit, minmax(min(100%, 28rem), 1fr));
  gap: 0.9rem;
}

.fields {
  display: grid;
  grid-template-columns: repeat(auto-fit, minmax(min(45%, 10.5rem), 1fr));
  align-items: start;
  gap: 0.75rem;
}

.fields.tight { grid-template-columns: repeat(auto-fit, minmax(6rem, 1fr)) }
.fields :is(input, select) { width: 100%; min-width: 0 }
.ratings { --radar-size: 8.5rem; display: flex; flex-wrap: wrap; align-items: center; gap: 1rem }
.ratings > .fields { flex: 1 1 16rem; grid-template-columns: repeat(3, minmax(0, 1fr)) }

.screen-title > button:not(.primary, .ghost) {
  border: 1px solid var(--border);
  background: var(--card);
}

footer > .apart { margin-inline-end: auto }

@import "stet/look";

@palette { color: #d98a00; gray: warm; buttons: ink }

:root {
  --radius: 6px;
  --paper: light-dark(#f4f1ea, #131211);
  --grid: light-dark(#0000000f, #ffffff12);
  --drying: light-dark(#5f9fcb, #5b9bc8);
  --unfinished: light-dark(#d9482f, #f0705a);
  --ready: light-dark(#e9a612, #d9a22b);
  --closed: light-dark(#6f6a7d, #948fa3);
}

html, body { background: var(--paper) }

/* Anything that stands for a trade gets its color from here. */
[data-trade="concrete"] { --trade: light-dark(#4f5a66, #aab4c0) }
[data-trade="wiring"] { --trade: light-dark(#6d3fd1, #b197fc) }
[data-trade="plaster"] { --trade: light-dark(#bd1f72, #f783bd) }
[data-trade="screed"] { --trade: light-dark(#05796f, #3ed3c0) }
[data-trade="paint"] { --trade: light-dark(#1a5ad0, #74aefc) }
[data-trade="joinery"] { --trade: light-dark(#477311, #a3d65c) }

/* Each cause has a texture as well as a color, so that it can be told apart without the color. */
[data-cause="working"] { --fill: light-dark(#3b3835, #d8d4ce) }
[data-cause="ready"] { --fill: light-dark(#fad67f, #75591a) }

[data-cause="away"] { --fill: light-dark(#c4beb4, #5f5a53) }
[data-cause="blocked"] { --fill: light-dark(#c23a20, #f0705a) }

[data-cause="drying"] {
  --fill: radial-gradient(var(--drying) 0.9px, transparent 1.3px) 0 0 / 5px 5px
    light-dark(#dcedf8, #1d3344);
}

[data-cause="unfinished"] {
  --fill: repeating-linear-gradient(135deg, var(--unfinished) 0 1.5px, transparent 0 5px)
    light-dark(#fbd5cc, #4b231c);
}

[data-cause="closed"] {
  --fill: linear-gradient(45deg, transparent 45%, var(--closed) 0 55%, transparent 0) 0 0 / 8px 8px,
    linear-gradient(135deg, transparent 45%, var(--closed) 0 55%, transparent 0) 0 0 / 8px 8px
    light-dark(#e3e1e8, #302e36);
}

main {
  display: grid;
  grid-template-columns: minmax(0, 1fr);
  gap: 1rem;
  max-width: 96rem;
  margin: 0 auto;
  padding: 1rem 1.5rem 3rem;
}

.masthead { display: flex; flex-wrap: wrap; align-items: center; gap: 0.75rem }
.masthead h1 { margin: 0 auto 0 0; font-size: 1rem; letter-spacing: 0.08em; text-transform: uppercase }

.headline { margin: 0 }
.headline h2 { margin: 0; font-size: clamp(1.25rem, 2.3vw, 2rem); font-weight: 400; line-height: 1.25 }
.headline p { margin: 0.15rem 0 0; overflow-wrap: anywhere }
.headline p.alert { margin-top: 0.6rem }

.headline mark {
  padding: 0 0.2em;
  border-radius: 4px;
  background: light-dark(#fad67f, #75591a);
  color: inherit;
  font-weight: 700;
}

/* A question names a site, and that may be one long word. */
dialog { overflow-wrap: anywhere }

.board { display: grid; grid-template-columns: minmax(0, 1fr) 21.5rem; gap: 1rem }

@media (width < 64rem) {
  .board { grid-template-columns: minmax(0, 1fr) }
}

.panel {
  min-width: 0;
  padding: 1rem;
  border: 1px solid var(--border);
  border-radius: 10px;
  background: var(--card);
}

.swatch {
  display: inline-block;
  flex: none;
  width: 0.9rem;
  height: 0.9rem;
  border-radius: 3px;
  background: var(--fill);
}

.panel > header { display: flex; flex-wrap: wrap; align-items: center; justify-content: space-between; gap: 0 1rem }
.panel > header h2 { margin: 0; font-size: 1.1rem }
.panel > header + p { margin: 0.1rem 0 0.6rem; font-size: 0.85rem }

.panel h3 {
  margin: 0;
  color: var(--muted-foreground);
  font-size: 0.72rem;
  font-weight: 700;
  letter-spacing: 0.07em;
  text-transform: uppercase;
}

.trade-name { color: var(--trade); font-weight: 700 }

/* A bar is made of parts, whose widths are set in the markup. */
.bar { display: flex; height: 0.8rem }
.bar > * { background: var(--fill) }

.key { display: flex; flex-wrap: wrap; gap: 0.1rem 1rem; margin: 0; padding: 0; font-size: 0.78rem }
.key li { display: flex; align-items: center; gap: 0.35rem; margin: 0 }

.panel [role="tablist"] { margin: -0.6rem 0 0.75rem }
.panel [role="tabpanel"] { margin: 0; padding: 0 }

@media (width < 40rem) {
  main { padding: 0.75rem 0.6rem 2rem }
  .panel { padding: 0.75rem }
  .masthead .segmented { display: flex; flex-wrap: wrap; max-width: 100% }
  .masthead .segmented button { padding-inline: 0.5rem; font-size: 0.8rem }
}

@media (prefers-reduced-motion: reduce) {
  * { transition: none !important }
}

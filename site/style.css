@import "stet/look";

@palette { color: #d98a00; gray: warm; buttons: ink }

:root {
  --radius: 6px;
  --paper: light-dark(#f4f1ea, #131211);
  --grid: light-dark(#0000000f, #ffffff12);
  --drying: light-dark(#5f9fcb, #5b9bc8);
  --unfinished: light-dark(#d9482f, #f0705a);
  --ready: light-dark(#e9a612, #d9a22b);
}

body { background: var(--paper) }

/* Anything that stands for a trade gets its color from here. */
[data-trade="concrete"] { --trade: light-dark(#4f5a66, #aab4c0) }
[data-trade="wiring"] { --trade: light-dark(#6d3fd1, #b197fc) }
[data-trade="plaster"] { --trade: light-dark(#bd1f72, #f783bd) }
[data-trade="screed"] { --trade: light-dark(#05796f, #3ed3c0) }
[data-trade="paint"] { --trade: light-dark(#1a5ad0, #74aefc) }
[data-trade="joinery"] { --trade: light-dark(#477311, #a3d65c) }

/* Each cause has a texture as well as a color, so that it can be told apart without the color. */
[data-cause="working"] { --fill: light-dark(#3b3835, #d8d4ce) }
[data-cause="ready"] { --fill: light-dark(#fad67f, #75591a) }

[data-cause="drying"] {
  --fill: radial-gradient(var(--drying) 0.9px, transparent 1.3px) 0 0 / 5px 5px
    light-dark(#dcedf8, #1d3344);
}

[data-cause="unfinished"] {
  --fill: repeating-linear-gradient(135deg, var(--unfinished) 0 1.5px, transparent 0 5px)
    light-dark(#fbd5cc, #4b231c);
}

main {
  display: grid;
  grid-template-columns: minmax(0, 1fr);
  gap: 1rem;
  max-width: 96rem;
  margin: 0 auto;
  padding: 1rem 1.5rem 3rem;
}

.masthead { display: flex; flex-wrap: wrap; align-items: center; justify-content: space-between; gap: 0.75rem }
.masthead h1 { font-size: 1rem; letter-spacing: 0.08em; text-transform: uppercase }

.panel {
  min-width: 0;
  padding: 1rem;
  border: 1px solid var(--border);
  border-radius: 10px;
  background: var(--card);
}

.swatch {
  display: inline-block;
  flex: none;
  width: 0.9rem;
  height: 0.9rem;
  border-radius: 3px;
  background: var(--fill);
}

@import "stet/look";

@palette { color: #17697a; gray: warm }

:root {
  --radius: 12px;
  --font-size: 16px;
  --font-heading: "Iowan Old Style", "Palatino Linotype", Palatino, Georgia, "Liberation Serif", serif;
  --ink: #1d3a2e;
  --soft-ink: #42594a;
  --paper: #fffcf0;
  --water: #17697a;
}

/* A scrollbar that came and went with the panel's height would move the pager. */
html { overflow-y: scroll }

body {
  min-height: 100dvh;
  background: radial-gradient(circle at 35% 45%, #c3d99a, #d6e3b2 55%, #e7edcb);
}

main {
  --side: 22rem;
  display: grid;
  grid-template:
    "stage header" auto
    "stage panel" auto
    "stage example" 1fr / minmax(0, max(26rem, min(100dvh - 2rem, 60rem))) var(--side);
  gap: 0.75rem 2rem;
  place-content: start center;
  padding: 1rem 1.5rem;
  color: var(--ink);
  background: none;
}

main > header {
  grid-area: header;
  display: grid;
  gap: 0.25rem;
  padding-top: 0.5rem;
}

h1 {
  font-size: 2.4rem;
  line-height: 1.1;
  letter-spacing: -0.02em;
}

main :is(h1, h2, p) { margin: 0 }

h1 em {
  font-size: 0.7em;
  font-weight: 400;
  color: var(--water);
}

main > header p { color: var(--soft-ink) }

/* The levels */

[role="tablist"] {
  display: flex;
  gap: 0;
  margin-top: 0.5rem;
  padding: 0.25rem;
  border: 0;
  border-radius: 2rem;
  background: rgb(60 100 50 / 0.14);
  box-shadow: none;
}

[role="tab"] {
  flex: 1;
  justify-content: center;
  min-height: 2.25rem;
  margin: 0;
  padding: 0;
  border: 0;
  border-radius: 2rem;
  color: var(--ink);
  font-weight: 600;
}

[role="tab"][aria-selected="true"] {
  background: var(--paper);
  box-shadow: 0 1px 3px rgb(30 60 30 / 0.25);
}

/* The pond */

.stage {
  grid-area: stage;
  margin: 0;
  padding: 0;
}

.board {
  position: relative;
  aspect-ratio: 1;
}

.board canvas {
  position: absolute;
  width: 100%;
  height: 100%;
}

#pond {
  border-radius: 12%;
  touch-action: pinch-zoom;
  user-select: none;
  -webkit-tap-highlight-color: transparent;
}

#pond.aiming { cursor: pointer }
#pond.has-cursor { outline: none }

/* The panel */

.panel {
  grid-area: panel;
  align-self: start;
  display: grid;
  grid-template-columns: minmax(0, 1fr);
  gap: 0.75rem;
  padding: 1rem;
  border-radius: 1.25rem;
  background: var(--paper);
  box-shadow: 0 8px 24px -10px rgb(30 60 30 / 0.4);
}

.pager {
  margin: -0.5rem -0.5rem 0;
  padding-bottom: 0.5rem;
  border-bottom: 1px solid #e6e1c8;
}

.pager button { align-self: start }
.pager hgroup { display: flex; flex-wrap: wrap; align-items: baseline; justify-content: center; gap: 0 0.6rem }
.panel h2 { font-size: 1.35rem }
.onward { min-height: 2.75rem }

.pager, .tally, .tally div {
  display: flex;
  align-items: center;
  justify-content: space-between;
  font-weight: 700;
}

.duck-icon {
  display: block;
  width: 1.5rem;
  height: 1.5rem;
  fill: #ffd84d;
  stroke: #7a5610;
  stroke-width: 1.4;
  stroke-linejoin: round;
}

.tally p { display: flex; align-items: center; gap: 0.25rem }
.tally.failing { border-radius: 0.25rem; outline: 3px solid #ff9b85; outline-offset: 1px; color: #9c2f12 }
.tally .duck-icon { width: min(1.5rem, 6vw) }
.tally span:not(.placed) .duck-icon { fill: #f0ecd9; stroke: #a9a68f }

.message {
  display: grid;
  gap: 0.5rem;
  align-content: center;
  min-height: 7.5rem;
  padding: 0.75rem 1rem;
  border-radius: var(--radius);
  background: #e6f1e6;
}

.message.hinting { background: #fff0bd }
.message.trying { background: #ebe6fa }
.trial-title { font-weight: 700 }
.message.won { background: #fde4ec; text-align: center }
.lost-work { font-weight: 700; color: #9c2f12 }

.failed-save {
  padding: 0.375rem 0.25rem;
  border-radius: 0.5rem;
  font-size: 0.8125rem;
  line-height: 1.2;
  font-weight: 700;
  text-align: center;
  color: white;
  background: #9c2f12;
}

@media (prefers-reduced-motion: reduce) {
  .needs-motion { display: none }
}

.hint {
  flex: none;
  width: min(7.25rem, 30vw);
  padding: 0;
  border-color: #e5b72e;
  background: #ffd95a;
}

.hint:hover { background: #ffe383 }

.tools, .switch, .endings, .history {
  display: flex;
  gap: 0.5rem;
}

.tools button, .endings button { min-height: 2.75rem; font-weight: 600 }
.switch, .history button { flex: auto }
.switch button, .endings button { flex: 1; padding: 0 }

.switch {
  gap: 0;
  border-radius: var(--radius);
  background: #efebd6;
}

.switch button {
  flex-direction: column;
  gap: 0;
  border: 0;
  font-size: 0.8125rem;
  line-height: 1.2;
  background: none;
  box-shadow: none;
}

.switch svg { width: 1.25rem; height: 1.25rem }
.switch [aria-pressed="true"] { color: white; background: var(--water) }

.tip { font-size: 0.875rem; color: var(--soft-ink) }

.history {
  gap: 0;
  margin-bottom: -0.5rem;
  padding-top: 0.5rem;
  border-top: 1px solid #e6e1c8;
}

.history button { padding-inline: 0.25rem }

/* The rules */

.example {
  grid-area: example;
  align-self: start;
  position: relative;
  display: grid;
  place-content: end center;
  width: 100%;
  aspect-ratio: 74 / 44;
  padding-bottom: 1.1rem;
  border-radius: 1.25rem;
  color: white;
  background: var(--water);
}

.example canvas { position: absolute; inset: 0; width: 100%; height: 100% }
.example button { position: relative; background: var(--paper) }

dialog.help { width: 42rem; max-width: calc(100vw - 2rem); color: var(--ink); background: var(--paper) }
.help header { display: flex; align-items: center; justify-content: space-between }
.help h2 { margin: 0; font-size: 1.5rem }
.help h3 { margin: 1rem 0 0.25rem }
.help ul { margin: 0.25rem 0; padding-left: 1.25rem }
.help li + li { margin-top: 0.25rem }
.help dl { display: block; columns: 16rem; column-gap: 2rem; margin: 0; font-size: 0.875rem }

@media (max-width: 52rem) {
  main {
    grid-template: "header" "stage" "panel" "example" / minmax(0, clamp(22rem, 100dvh - 2rem, 36rem));
    gap: 0;
    padding: 0 0.75rem 1rem;
  }

  main > header { gap: 0; padding-top: 0.25rem; text-align: center }
  main > header p { font-size: 0.875rem }
  h1 { font-size: 1.5rem }
  [role="tablist"] { margin-top: 0.125rem; padding: 0.125rem }
  .stage { margin-inline: -0.75rem }
  .example { margin-top: 0.75rem }

  /* These are packed tightly, so that the tools and the message fit on one screen with the pond. */
  .panel { gap: 0.375rem; padding: 0.75rem }
  .pager { margin-bottom: -0.375rem; padding: 0; border: 0 }
  .failed-save { padding-block: 0.125rem }
  .message { min-height: 6.5rem; font-size: 0.9375rem; line-height: 1.35 }
  .message.trying { gap: 0.125rem; padding: 0.375rem 0.75rem; font-size: 0.875rem; line-height: 1.3 }

  /* A trial's message can take eight lines, and has less room beside a warning. */
  .message.crowded {
    gap: 0;
    margin-inline: -0.375rem;
    padding: 0.125rem 0.375rem;
    font-size: 0.8125rem;
    line-height: 1.15;
  }

  .crowded .lost-work { font-size: 0.75rem }
}

/* On a phone that's on its side, the pond fills the screen's height and the panel is out of sight. */
@media (35rem <= width <= 52rem) and (min-aspect-ratio: 4 / 3) {
  .failed-save {
    position: fixed;
    top: 0.5rem;
    left: 0.25rem;
    width: calc(50% - max(12rem, 50dvh) - 0.25rem);
  }
}

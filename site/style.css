@import "stet/look";
@palette { color: #e8a13a; gray: warm }

:root { --font-size: 14px; --font-heading: "Iowan Old Style", Palatino, Georgia, serif; --edge: 1.25rem; }
html, body { margin: 0; height: 100%; overflow: hidden; background: #04120f; }
main { color: #f3eedc; user-select: none; }

canvas { position: fixed; inset: 0; width: 100%; height: 100%; touch-action: none; cursor: crosshair; }
canvas.on-twig { cursor: grab; }
canvas.on-twig:active { cursor: grabbing; }
canvas.hanging, canvas.hanging:active { cursor: cell; }
.alert { position: fixed; top: 45%; left: 50%; translate: -50%; }

/* The words let the pointer through to the twigs behind them. */
header, section, footer { position: fixed; pointer-events: none; }
header, section { text-shadow: 0 1px 6px #000c; }
header { top: 1rem; left: var(--edge); }
h1, h2, header p, ul { margin: 0; }
h1 { font-size: 1.7rem; font-weight: 500; }
header p { color: #d5e2c8; }

/* While the keys work the picture, the ring marks the focus, and their hints replace the pointer's. */
.ring, #keys, canvas:focus-visible ~ header > p { display: none; }
canvas:focus-visible ~ .ring, canvas:focus-visible ~ header #keys { display: block; }
.ring { position: fixed; width: 1.5rem; height: 1.5rem; translate: -50% -50%; pointer-events: none; }
.ring { border: 2px solid white; border-radius: 50%; box-shadow: 0 0 0 2px #000a; }
.ring.pressed { background: #fff8; }

/* While a comb is being hung, the prompt replaces the pointer's hints. */
canvas.hanging ~ header > p { display: none; }
header .prompt { width: fit-content; padding: 0 0.5rem; border-radius: 4px; background: #f2b04a; color: #231303; text-shadow: none; }
header .prompt.refused { background: #ff9d8a; }

.combs { flex-direction: column; margin-top: 0.4rem; font-variant-numeric: tabular-nums; --key: #ffe9b0; }
.combs svg { margin-right: 0.3rem; color: #f2b04a; }

section { bottom: 1rem; font-variant-numeric: tabular-nums; }
ul { display: flex; gap: 0 1rem; padding: 0; list-style: none; white-space: nowrap; }
li { margin: 0; }
b { color: var(--key); }
.walking { --key: #f2b04a; }
.bridging { --key: #ff6259; }
.fallen { --key: #b9b4d9; }
.twin { --key: #8fe8f5; }

.headcount { left: var(--edge); width: 17.5rem; }
.headcount ul { justify-content: space-between; }
.shares { display: flex; height: 6px; margin-bottom: 0.5rem; border-radius: 3px; overflow: hidden; }
.shares span { background: var(--key); }

.bargain { right: var(--edge); text-align: right; }
.bargain h2 { font-size: 1.35rem; font-weight: 500; color: #cfeea0; }
.bargain h2.losing { color: #ff9d8a; }
.twin::before { content: ""; display: inline-block; width: 1.2rem; margin: 0 0.4rem 0.25rem 0; border-top: 2px dashed var(--key); }

footer { inset: auto 0 1rem; justify-content: center; --gap: 0.4rem; }
footer > * { pointer-events: auto; }
footer button[aria-pressed="true"] { background: #f2b04a; color: #231303; }
.comb-controls label { padding: 0 0.4rem; text-shadow: 0 1px 6px #000c; }

/* The count is inside its button, under the words, so that no button moves when it comes. */
.call { position: relative; display: flex; }
.call button:disabled { padding-block: 0 0.8rem; line-height: 1; }
.call span { position: absolute; inset: calc(50% + 1px) 0 auto; font-size: 13px; line-height: 1; text-align: center; }
.call span { font-weight: 600; font-variant-numeric: tabular-nums; pointer-events: none; }

/* Buttons are larger for a finger. */
@media (max-width: 1450px), (pointer: coarse) {
  section { bottom: 4rem; }
}

/* They close up to stay in one row, and on a phone in two. */
@media (max-width: 830px), (pointer: coarse) and (max-width: 960px) {
  footer { --gap: 0.2rem; }
  footer button:not(.icon), .comb-controls label { padding-inline: min(1vw, 0.35rem); font-size: min(14px, 3.8vw); }
  footer button:not(.icon) svg { display: none; }
}

/* The buttons take two rows. */
@media (max-width: 720px) {
  section { bottom: 6.5rem; }
  @media (pointer: coarse) { section { bottom: 7rem; } }
}

@media (max-width: 640px) {
  ul { flex-direction: column; }
  .headcount { width: min(7rem, 33vw); }
}

/* A low window has no room for the bargain under the heap. */
@media (max-height: 540px) and (orientation: landscape) {
  .bargain { top: 1rem; bottom: auto; }
  footer { bottom: 0.5rem; }
  h1 { font-size: 1.3rem; }
  .combs { flex-direction: row; gap: 0.6rem; margin-top: 0; }
  .combs svg { display: none; }
}

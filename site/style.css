@import "stet/look";
@palette { color: #0d7f8c; gray: warm }

:root { --radius: 12px; --font-heading: "Iowan Old Style", Palatino, Georgia, serif; }
html, body { height: 100%; overflow: hidden; background: #f0dcb4; }
canvas { position: fixed; inset: 0; width: 100%; height: 100%; touch-action: none; outline-offset: -3px; }

/* A held finger mustn't start a selection, or bring up the browser's menu. */
canvas, .caption, .name-tag { -webkit-user-select: none; user-select: none; -webkit-touch-callout: none; }

.panel {
  position: fixed;
  padding: 0.75rem 1rem;
  border-radius: 16px;
  background: rgb(255 252 245 / 0.93);
  box-shadow: 0 4px 18px rgb(50 35 20 / 0.22);
}

.sight { position: fixed; z-index: 1; width: 18px; height: 18px; translate: -50% -50%; border: 2px solid white; border-radius: 50%; box-shadow: 0 0 0 2px #1c1420; pointer-events: none; }
.name-tag { position: fixed; translate: -50%; padding: 0 6px; border-radius: 9px; background: #fffcf5; color: #1c1420; font-size: 12px; font-weight: 600; line-height: 18px; box-shadow: 0 1px 4px rgb(50 35 20 / 0.5); pointer-events: none; }
.no-gpu { top: 45%; left: 50%; translate: -50% -50%; }
.zoom { position: fixed; right: 0.5rem; bottom: 0.5rem; }
.zoom button { background: rgb(255 252 245 / 0.93); box-shadow: 0 2px 8px rgb(50 35 20 / 0.22); }

/* The tray is in the middle, unless the switches need the room. */
.tray { bottom: 1rem; left: max(50%, 24rem); translate: -50%; display: flex; gap: 0.15rem; padding: 0.35rem; }
.tray button { display: grid; justify-items: center; gap: 0; width: 4.1rem; padding: 0.2rem 0; border-radius: 12px; font-size: 0.85rem; line-height: 1.2; }
.tray button[aria-pressed="true"] { background: var(--primary); color: var(--primary-foreground); }
.tray small { color: inherit; font-size: 0.7rem; opacity: 0.8; }
.tray .picture { display: grid; place-items: center; height: 40px; }
.tray svg { width: 0.62em; height: 0.62em; stroke-width: 1.5; }

/* These panels vary in height, so a grid keeps them apart. It ends above the caption's place. */
.top { position: fixed; inset: 1rem 1rem 9.6rem; display: grid; grid-template: "title . ledger" auto "adoption . ledger" minmax(0, 1fr) / 19.5rem 1fr 16rem; gap: 0.5rem 0; align-items: start; pointer-events: none; }
.top .panel { position: relative; }
.ledger, .adoption .panel { pointer-events: auto; }

.title { grid-area: title; }
.title h1 { margin: 0; font-size: 1.5rem; }
.title p { margin: 0.2rem 0 0; font-size: 0.85rem; line-height: 1.35; }

.ledger { grid-area: ledger; justify-self: end; width: 16rem; padding: 0.4rem; }
.ledger dl { display: flex; justify-content: space-between; gap: 0.5rem; margin: 0; padding: 0.3rem 0.6rem; }
.ledger dl div { display: flex; flex-direction: column-reverse; }
.ledger dd { margin: 0; font-size: 1.1rem; font-weight: 600; line-height: 1.2; font-variant-numeric: tabular-nums; }
.ledger dt, .ledger small { display: block; font-size: 0.75rem; color: var(--muted-foreground); }
.ledger ul { margin: 0; padding: 0; list-style: none; }
.ledger li { margin: 0; }
.ledger button { display: flex; align-items: center; justify-content: start; gap: 0.6rem; width: 100%; padding: 0.25rem 0.6rem; border-radius: 10px; font-size: 0.85rem; line-height: 1.2; }
.ledger button[aria-pressed="true"] { background: rgb(13 127 140 / 0.14); }

/* On a touch screen, the hover stays where the last tap was, and would make a row look picked. */
@media (hover: hover) {
  .ledger button:hover { background: rgb(13 127 140 / 0.14); }
}

.dot { flex: none; width: 0.8rem; height: 0.8rem; }

.adoption { grid-area: adoption; display: flex; flex-direction: column; align-items: start; gap: 0.5rem; height: 100%; outline: none; }
.pets { display: flex; flex-wrap: wrap; gap: 0.1rem; padding: 0.25rem; }
.pets button { display: grid; place-content: center; place-items: center; gap: 0; width: 3.6rem; height: 2.4rem; padding: 0; border-radius: 12px; font-size: 0.85rem; line-height: 1.1; }
.pets button[aria-pressed="true"] { background: var(--primary); color: var(--primary-foreground); }
.pets small { color: inherit; font-size: 0.65rem; }
.pets .cramped:not([aria-pressed="true"]) small { color: #b3261e; }
.pets .cramped small { font-weight: 600; }

.pet-card { width: 16rem; max-width: 100%; min-height: 0; margin: 0; padding: 0.5rem 0.7rem; overflow-y: auto; font-size: 0.8rem; line-height: 1.3; }
.pet-card p, .pet-card ol, .pet-card li { margin: 0; padding: 0; }
.pet-card div { display: flex; flex-wrap: wrap; align-items: center; gap: 0 0.5rem; }
.pet-card button { min-height: 1.6rem; margin-left: auto; font-size: inherit; }
.pet-card .give { margin: 0; padding: 0 0.5rem; border-radius: 8px; }
.pet-card li { display: flex; align-items: center; gap: 0.35rem; font-size: 0.75rem; }
.pet-card .dot { width: 0.6rem; height: 0.6rem; }

.caption { bottom: 7.2rem; left: 50%; translate: -50%; width: max-content; max-width: 90vw; margin: 0; padding: 0.3rem 0.9rem; font-size: 0.85rem; pointer-events: none; }

.controls { bottom: 1rem; left: 1rem; display: flex; gap: 0.15rem; padding: 0.25rem; }
.controls button[aria-pressed="true"] { background: var(--primary); color: var(--primary-foreground); }
dialog h2 { outline: none; }
.toasts { --toasts-inset: auto 1rem 10rem auto; }

@media (max-width: 760px) {
  .top { inset: 0.5rem 0.5rem 10.4rem; grid-template: "title ledger" auto "adoption adoption" minmax(0, 1fr) / 6.6rem 1fr; }
  .title { padding: 0.6rem 0.7rem; }
  .title h1 { font-size: 1.05rem; line-height: 1.1; }
  .title p { font-size: 0.7rem; }
  .title span { display: none; }
  .ledger { max-width: calc(100vw - 8.1rem); }
  .tray { bottom: 0.5rem; left: 50%; }
  .tray button { width: min(4.1rem, 17.5vw); }
  .controls { bottom: 6.7rem; left: 0.5rem; }
  .zoom { bottom: 6.5rem; right: 0; }
  .caption { bottom: 10rem; }
}

/* In a tall, narrow window, the card is below the middle, since the view stops at the sea and leaves
   a crab that's near it in the upper half. A notice goes above the card, and the caption above both. */
@media (max-width: 760px) and (min-height: 481px) {
  main { --card-height: clamp(4rem, 50vh - 12.8rem, 7.5rem); --floor: 10rem; }
  main:has(.pet-card) { --floor: calc(10.8rem + var(--card-height)); }
  .pet-card { max-height: var(--card-height); margin-top: auto; }
  .toasts { --toasts-inset: auto 1rem var(--floor) auto; }
  .caption { bottom: var(--floor); }
  main:has(.toast) .caption { bottom: calc(var(--floor) + 6rem); }
}

/* In a wide, low window, the title's words make way for the card. */
@media (min-width: 761px) and (max-height: 480px) {
  .top:has(.name) .title p { display: none; }
}

/* A sideways phone has one row along the bottom, and the tray gets what the buttons leave of it. */
@media (min-width: 560px) and (max-width: 760px) and (max-height: 480px) {
  .top { bottom: 8.6rem; grid-template: "title adoption ledger" minmax(0, 1fr) / 6.6rem calc(50vw - 9rem) minmax(0, 1fr); gap: 0.5rem; }
  .pets button { width: clamp(2.7rem, (50vw - 9.9rem) / 4, 3.6rem); font-size: min(0.85rem, 2vw); }
  .pets small { font-size: min(0.65rem, 1.5vw); }
  .tray { left: calc(50% + 2.7rem); }
  .tray button { width: min(4.1rem, (100vw - 21.4rem) / 5); font-size: min(0.85rem, 2vw); }
  .controls { bottom: 0.5rem; }
  .zoom { bottom: 0; }
  .caption { bottom: 6.4rem; }
}

@media (max-width: 760px), (max-height: 480px) {
  .ledger li:nth-child(n + 3) { display: none; }
}

@import "stet/look";

@palette { color: #c93a28; gray: warm }

:root {
  --ink: #33261f;
  --cream: #fff6df;
  --gold: #f6c23e;
  --red: #c93a28;
  --teal: #15424f;
  --lift: 2px 3px 0 rgb(10 25 35 / 0.25);
  --radius: 3px;
  --font-sans: "Trebuchet MS", "Liberation Sans", sans-serif;
  --font-heading: Rockwell, Georgia, "DejaVu Serif", serif;
}

.kitchen {
  --tallest-fit: calc((100dvh - 20px) * 940 / 1080);
  --fridge-width: min(var(--tallest-fit), 100vw - 330px);
  display: flex;
  justify-content: center;
  align-items: center;
  gap: 8px;
  min-height: 100dvh;
  padding: 10px;
  color: var(--ink);
  background: #1d1c33 repeating-conic-gradient(#fff0 0 25%, #ffffff09 0 50%) 50% 0 / 128px 128px;
  transition: background-color 1.2s;
}

.kitchen.lit { background-color: #d9a050 }

#fridge {
  flex: none;
  width: var(--fridge-width);
  aspect-ratio: 940 / 1080;
  cursor: grab;
  touch-action: none;
  user-select: none;
  -webkit-tap-highlight-color: transparent;
}

#fridge:active { cursor: grabbing }
#fridge:focus-visible { outline: none; box-shadow: 0 6px 0 -2px var(--gold) }

/* The door, and what's stuck to it. */

.door {
  display: flex;
  flex-direction: column;
  gap: 16px;
  width: 400px;
  height: calc(var(--fridge-width) * 1080 / 940);
  padding: 20px;
  overflow: hidden auto;
  color: var(--ink);
  background: #9bd5c1;
  border: 8px solid #7cc4ae;
  border-radius: 6px 36px 8px 4px;
}

h1 { margin: 0; font-size: 30px; font-weight: 800; line-height: 1.15; text-align: center }
h1 span { display: inline-block; padding: 0.05em 0.3em; box-shadow: var(--lift) }
.oldest { font-size: 2em; color: var(--cream); background: var(--red); rotate: -3deg }
.to-the { font-size: 0.65em; font-style: italic; background: var(--cream); rotate: 5deg }
.top-shelf { background: var(--gold); rotate: -1deg }

.magnets { display: grid; grid-template-columns: 1.35fr 1.15fr 0.9fr; gap: 8px; margin: 0 }
.magnets div { text-align: center; background: var(--cream); box-shadow: var(--lift) }
.magnets dt { padding: 3px 0; font-size: 12px; font-weight: 700; color: white; background: var(--teal) }
.magnets dd { margin: 0; padding: 8px 2px; font: 700 18px var(--font-heading); color: var(--ink) }
.day { rotate: -1.5deg }
.score { rotate: 2deg }
.magnets .urgent dt { background: var(--red) }
.magnets .urgent dd { color: var(--red) }

.hint {
  display: grid;
  flex: none;
  align-items: center;
  min-height: 88px;
  margin: 0;
  padding: 8px 16px;
  font-size: 17px;
  font-weight: 700;
  line-height: 1.3;
  background: #ffe680;
  box-shadow: var(--lift);
  rotate: 1deg;
}

.buttons { display: flex; gap: 8px }
.buttons button { color: var(--ink); background: var(--cream); border: 0; box-shadow: var(--lift) }
.buttons button:hover:enabled { background: white }
.buttons button:first-child { flex: 1 }

.note { position: relative; padding: 12px 16px; background: #fffaf0; box-shadow: var(--lift); rotate: -0.7deg }
.note + .note { rotate: 0.8deg }
.note h2 { margin: 0 0 6px; font-size: 16px; font-weight: 700 }
.note p { margin: 0; font-size: 14px; line-height: 1.4 }

.note::before {
  content: "";
  position: absolute;
  inset: -8px 22px auto auto;
  width: 24px;
  height: 24px;
  background: var(--red);
  border-radius: 50%;
  box-shadow: var(--lift);
}

.best { margin: 0; padding: 4px 14px; align-self: center; font-weight: 700; text-align: center; background: var(--gold); box-shadow: var(--lift); rotate: -1.5deg }

.roll { margin: 0; padding: 0; list-style: none; font-size: 15px }
.roll li { display: flex; align-items: center; gap: 10px; margin: 0; padding: 3px 0; border-top: 1px solid #cfe0e6 }
.roll b { text-transform: capitalize }
.roll em { margin-left: auto; text-align: right }
.order li { display: grid; grid-template-columns: auto 1fr auto; row-gap: 0; line-height: 1.1 }
.order .tape { grid-row: span 2; line-height: 1.5 }
.throws { grid-area: 2 / 2 / auto / -1; font-size: 13px; color: var(--teal) }
.at-risk { font-weight: 700; color: var(--red) }

.tape {
  flex: none;
  width: 60px;
  font-size: 13px;
  font-weight: 700;
  text-align: center;
  box-shadow: 0 1px 2px rgb(10 25 35 / 0.4);
  rotate: -2deg;
}

/* The cards that cover the game. */

.card-of-paper {
  width: min(480px, 100vw - 16px);
  max-width: none;
  padding: 24px min(26px, 4vw);
  color: var(--ink);
  background: #fffaf0;
  border: 0;
  border-top: 12px solid var(--red);
  box-shadow: 7px 8px 0 var(--gold), 12px 14px 0 rgb(10 25 35 / 0.4);
}

.card-of-paper::backdrop { background: rgb(20 18 40 / 0.4); backdrop-filter: none }
.card-of-paper h2 { font: 800 25px var(--font-heading) }
.card-of-paper p { font-size: 15px }
.card-of-paper .primary { width: 100%; min-height: 46px; font-size: 17px; font-weight: 700 }
.verdicts li { padding: 6px 0 }
.points { flex: none; width: 46px; font-weight: 700; text-align: right }
.roll .total { font-size: 17px; border-top: 2px solid var(--ink) }
.steps { display: grid; grid-template-columns: auto 1fr; gap: 6px 12px; font-size: 15px }
.steps dt { font-size: inherit; font-weight: 700; color: var(--red) }
.steps dd { margin: 0 }
.ending { padding: 14px; text-align: center; background: #ffe680; box-shadow: var(--lift); rotate: -1deg }
.ending h3 { margin: 4px 0; font: 800 25px var(--font-heading) }
.ending p { margin: 0 }

/* On a tall or narrow screen there's no door, and its notes go above and below the fridge. Sooner
   than make the tapes too small to read, it lets the notes scroll out of sight. */
@media (max-aspect-ratio: 1), (max-width: 630px) {
  .kitchen {
    --fridge-width: min(100vw - 8px, var(--tallest-fit), max((100dvh - 190px) * 940 / 1080, 300px));
    flex-direction: column;
    justify-content: start;
    gap: 12px;
    padding: 12px 4px 24px;
  }

  .door { display: contents }
  .door > :not(.sr-only) { width: min(100% - 16px, 560px) }
  h1, .magnets { order: -1 }
  h1 { font-size: 22px }
  .oldest { font-size: 1.2em }
  .magnets dd { padding: 4px 2px }
  .hint { min-height: 60px; font-size: 15px }
}

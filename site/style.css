@import "stet/look";
@palette { color: #f0b562; gray: cool }

/* The look makes its controls taller on a touch screen. */
:root { --button-height: 2rem; }
@media (pointer: coarse) { :root { --button-height: 2.75rem; } }

html, body { margin: 0; height: 100%; background: #04050e; }
main { display: grid; grid-template: minmax(10rem, 1fr) auto / minmax(0, 1fr); height: 100dvh; background: #04050e; color: #b4b9d0; }
b { font-weight: 500; color: #f5c783; }

/* The title has a row of its own, and the picture reaches behind that only as far as keeps her print
   above it. The print ends --wide-share of the way down the picture, or --tall-share of the way plus
   --tall-extra if that's less. All three follow from numbers in src/picture.stet and src/letters.stet,
   and src/picture.tests fails if they no longer do. */
.scene { position: relative; container-type: size; display: grid; grid-template: minmax(0, 1fr) auto / minmax(0, 1fr); }
.picture {
  --wide-share: 0.93;
  --tall-share: 0.65;
  --tall-extra: 30.1cqw;
  position: relative;
  height: min(100cqh, max(100% / var(--wide-share), (100% - var(--tall-extra)) / var(--tall-share)));
}
canvas { position: absolute; inset: 0; width: 100%; height: 100%; cursor: pointer; touch-action: manipulation; }
.no-gpu { position: absolute; inset: calc(1rem + var(--button-height)) 1rem min(3rem, 20%); display: grid; align-content: safe center; overflow-y: auto; overflow-wrap: anywhere; text-align: center; }
#waiting { position: absolute; top: 1rem; left: 1.5rem; margin: 0; pointer-events: none; }

.title-row { position: relative; display: flex; flex-wrap: wrap; align-items: baseline; column-gap: 0.5rem; margin: 0 1.5rem 0.5rem; pointer-events: none; }
.title-row h1 { margin: 0; font: italic 400 1.15rem Georgia, serif; letter-spacing: 0; color: #e9e2d6; }
.title-row p { flex: 1 1 11.5em; margin: 0; text-align: end; }

.controls { display: grid; grid-template-columns: repeat(3, minmax(0, 1fr)) auto minmax(min-content, 2.2fr); align-items: center; gap: 0.6rem 1.5rem; padding: 0.6rem 1.5rem; border-top: 1px solid #ffffff14; }
.controls label { gap: 0; margin: 0; font-weight: 400; }
.controls label b, .guide label { white-space: nowrap; }
.controls input[type=range] { width: 100%; min-width: 0; }
.controls form { display: flex; flex-direction: row; gap: 0.5rem; margin: 0; max-width: none; }
.controls form input { flex: 1; width: 0; min-width: 11.5em; } /* Ten wide letters, and its padding. */
.controls button { flex: none; }
.controls .alert { grid-column: 1 / -1; order: -1; justify-self: end; margin: 0; }

.guide { grid-column: 1 / -1; order: -2; display: grid; grid-template-columns: auto auto auto minmax(0, 1fr); align-items: center; gap: 0.25rem 0.5rem; }
.guide label { gap: 0.5rem; margin-right: 1rem; }
.guide button { touch-action: manipulation; }
#caption { margin: 0 0 0 1rem; font-size: 1rem; }

/* Windows are measured in ems, so that larger text counts as a smaller window. */
@media (max-width: 56em), (max-width: 63em) and (pointer: coarse) {
  .controls { grid-template-columns: repeat(3, minmax(0, 1fr)) auto; }
  .controls form { grid-column: 1 / -1; flex-wrap: wrap; }
}

@media (max-width: 47.5em) {
  .title-row { margin-inline: 0.75rem; font-size: 0.8rem; }
  .title-row h1 { font-size: 0.95rem; }
  #waiting { left: 0.75rem; font-size: 0.8rem; }
  .controls { grid-template-columns: repeat(3, minmax(0, 1fr)); column-gap: 0.75rem; padding-inline: 0.75rem; }
  .controls label { font-size: 0.8rem; }
  #pothole { position: absolute; top: 0.5rem; right: 0.75rem; font-size: 0.8rem; }
  .guide { display: flex; flex-wrap: wrap; gap: 0.25rem; }
  .guide label { margin: 0 auto 0 0; }
  .guide button { padding-inline: 0.5rem; font-size: 0.8rem; }
  #caption { width: 100%; min-height: 1.4rem; margin: 0; font-size: 0.9rem; }
}

@media (max-width: 22em) {
  .controls label span { width: min-content; }
  .controls form button { padding-inline: 0.5rem; font-size: 0.8rem; }
  .guide button { padding-inline: 0.3rem; }
}

/* Narrower than any phone at the usual size of text. Nothing goes in the sky, and the page may scroll. */
@media (width < 20em) {
  main { grid-template-rows: minmax(14rem, 1fr) auto; }
  .title-row { margin-inline: 0.5rem; }
  .controls { grid-template-columns: repeat(auto-fit, minmax(4.5rem, 1fr)); padding-inline: 0.5rem; }
  .controls .alert { order: 0; }
  .controls form { order: 1; }
  #pothole { position: static; grid-column: 1 / -1; justify-self: start; }
  .guide label { width: 100%; }
  #caption { min-height: 2lh; }
}

/* In a narrow window the guide goes in the sky, if there's room for it above her or beside her. */
@media (20em <= width <= 47.5em) and (min-height: 35em), (32em <= width <= 47.5em) and (min-aspect-ratio: 8 / 5) {
  .guide { position: absolute; top: 0.5rem; left: 0.75rem; max-width: calc(100% - 1.5rem); display: grid; grid-template: 1.5rem auto auto / auto auto 1fr; pointer-events: none; }
  .guide label { grid-column: 1 / -1; }
  .guide label, .guide button { pointer-events: auto; }
  .guide button:disabled { visibility: hidden; }
  .guide label, #caption b, #waiting:has(b) { border-radius: 0.25rem; background: #04050ecc; box-shadow: 0 0 0.125rem 0.125rem #04050ecc; }
  #caption { grid-column: 1 / -1; min-height: 0; margin-top: 0.25rem; line-height: 1.25; }
  #waiting { inset: calc(0.75rem + var(--button-height)) 0.75rem auto auto; }
  .no-gpu { top: calc(5.5rem + var(--button-height)); }
}

/* Beside her, it needs a picture that's tall enough to keep it above her dots. */
@media (32em <= width <= 47.5em) and (min-aspect-ratio: 8 / 5) {
  main { grid-template-rows: minmax(calc(8.6rem + var(--button-height) * 1.4), 1fr) auto; }
  .guide { max-width: 40vw; }
  .no-gpu { top: calc(3rem + var(--button-height)); left: 45vw; }
}

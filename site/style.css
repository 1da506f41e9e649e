@import "stet/look";
@palette { color: #f0b562; gray: cool }

html, body { margin: 0; height: 100%; background: #04050e; }
main { display: grid; grid-template: minmax(10rem, 1fr) auto / minmax(0, 1fr); height: 100dvh; background: #04050e; color: #b4b9d0; }
b { font-weight: 500; color: #f5c783; }

/* The title has a row of its own, and the picture reaches behind that only as far as keeps her print
   above it. Below the print is 7% of the picture's height, or 35% less 30.1% of its width if that's more. */
.scene { position: relative; container-type: size; display: grid; grid-template: minmax(0, 1fr) auto / minmax(0, 1fr); }
.picture { position: relative; height: min(100cqh, max(100% / 0.93, (100% - 30.1cqw) / 0.65)); }
canvas { position: absolute; inset: 0; width: 100%; height: 100%; cursor: pointer; touch-action: manipulation; }
.no-gpu { position: absolute; inset: 3rem 1rem min(3rem, 20%); display: grid; align-content: safe center; overflow-y: auto; overflow-wrap: anywhere; text-align: center; }
#waiting { position: absolute; top: 1rem; left: 1.5rem; margin: 0; pointer-events: none; }

.captions { position: relative; display: flex; flex-wrap: wrap; align-items: baseline; column-gap: 0.5rem; margin: 0 1.5rem 0.5rem; pointer-events: none; }
.captions h1 { margin: 0; font: italic 400 1.15rem Georgia, serif; letter-spacing: 0; color: #e9e2d6; }
.captions p { flex: 1 1 11.5em; margin: 0; text-align: end; }

.controls { display: grid; grid-template-columns: repeat(3, minmax(0, 1fr)) auto minmax(0, 2.2fr); align-items: center; gap: 0.6rem 1.5rem; padding: 0.6rem 1.5rem; border-top: 1px solid #ffffff14; }
.controls label { gap: 0; margin: 0; white-space: nowrap; font-weight: 400; }
.controls input:not([role=switch]) { width: 100%; min-width: 0; }
.controls form { display: flex; flex-direction: row; gap: 0.5rem; margin: 0; max-width: none; }
.controls button { flex: none; }
.controls .alert { grid-column: 1 / -1; order: -1; justify-self: end; margin: 0; }

.guide { grid-column: 1 / -1; order: -2; display: grid; grid-template-columns: auto auto auto minmax(0, 1fr); align-items: center; gap: 0.25rem 0.5rem; }
.guide label { gap: 0.5rem; margin-right: 1rem; }
.guide button { touch-action: manipulation; }
#caption { margin: 0 0 0 1rem; font-size: 1rem; }

@media (max-width: 760px) {
  .captions { margin-inline: 0.75rem; font-size: 0.8rem; }
  .captions h1 { font-size: 0.95rem; }
  #waiting { left: 0.75rem; font-size: 0.8rem; }
  .controls { grid-template-columns: repeat(3, minmax(0, 1fr)); column-gap: 0.75rem; padding-inline: 0.75rem; }
  .controls label { font-size: 0.8rem; }
  .controls form { grid-column: 1 / -1; }
  #pothole { position: absolute; top: 0.5rem; right: 0.75rem; font-size: 0.8rem; }
  .guide { grid-template: 2rem minmax(1.4rem, auto) / 1fr auto auto; column-gap: 0.25rem; }
  .guide label { justify-self: start; margin: 0; }
  .guide button { padding-inline: 0.5rem; font-size: 0.8rem; }
  #caption { grid-column: 1 / -1; margin: 0; font-size: 0.9rem; }
}

/* In a narrow window the guide goes in the sky, if there's room for it above her or beside her. */
@media (max-width: 760px) and (min-height: 560px), (max-width: 760px) and (min-aspect-ratio: 8 / 5) {
  .guide { position: absolute; top: 0.5rem; left: 0.75rem; grid-template: 2rem 2rem auto / auto auto 1fr; pointer-events: none; }
  .guide label { grid-column: 1 / -1; }
  .guide label, .guide button { pointer-events: auto; }
  .guide button:disabled { visibility: hidden; }
  .guide label, #caption b, #waiting:has(b) { border-radius: 0.25rem; background: #04050ecc; box-shadow: 0 0 0.25rem 0.25rem #04050ecc; }
  #waiting { inset: 3.15rem 0.75rem auto auto; }
  .no-gpu { top: 7rem; }
}

@media (max-width: 760px) and (min-aspect-ratio: 8 / 5) {
  .guide { max-width: 40vw; }
  .no-gpu { top: 5rem; left: 45vw; }
}

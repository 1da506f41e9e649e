@import "stet/look";

html, body { margin: 0; height: 100%; background: #04050e; }
main { display: grid; grid-template: minmax(14rem, 1fr) auto / minmax(0, 1fr); height: 100dvh; background: #04050e; color: #e9e2d6; }

.scene { position: relative; }
canvas { position: absolute; inset: 0; width: 100%; height: 100%; }
.no-gpu { position: absolute; inset: 45% 1rem auto; text-align: center; }

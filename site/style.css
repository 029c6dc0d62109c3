@import "stet/look";
@palette { color: #6cc7e0 }

:root { --radius: 10px; --spacing: 3.5px; --leak: #f5281e; }

html, body { height: 100%; margin: 0; overflow: hidden; background: #101c26; }

main { color: #f3f7fa; user-select: none; -webkit-user-select: none; }
canvas { position: fixed; inset: 0; width: 100%; height: 100%; touch-action: none; cursor: crosshair; }
.notice { position: fixed; inset: 45% 0 auto; text-align: center; }
.toasts { --toasts-inset: auto 1rem 6rem auto; }

/* ## The masthead. It's one row where there's room, in smaller type in a small window, and a column in an upright one. */

.masthead {
  position: fixed;
  inset: 0 0 auto;
  display: flex;
  flex-wrap: wrap;
  justify-content: space-between;
  gap: 0.75rem 2rem;
  padding: clamp(0.4rem, 1.6vh, 1.25rem) 1.5rem 2rem;
  background: linear-gradient(#0a142466, transparent);
  text-shadow: 0 1px 6px #0a142499;
  pointer-events: none;
}
h1 { margin: 0; font: 400 clamp(1.1rem, 3.2vh, 2rem) / 1.15 Georgia, serif; }
.masthead p { margin: 0; color: #e2eaf2; }
.masthead p b { color: #ffe2b0; font-variant-numeric: tabular-nums; }
.masthead hgroup, .score { flex: 1 1 0; }
.masthead hgroup { min-width: 19rem; }
.masthead dl { display: flex; align-items: start; margin: 0; gap: 0 1.4em; }
.masthead dl > div { position: relative; display: flex; flex-direction: column-reverse; gap: 0; min-width: 4.2em; text-align: center; white-space: nowrap; }
.masthead dt { color: #d5dfea; font-size: 0.85em; }
.masthead dd { margin: 0; font-size: 1.3em; line-height: 1.25; font-variant-numeric: tabular-nums; }
.account div + div dd::before { content: "+"; position: absolute; left: -0.85em; opacity: 0.7; }
.account div:nth-child(2) dd::before { content: "="; }
.score { justify-content: end; color: #ffe2b0; }

@media (min-aspect-ratio: 4 / 5) and (max-width: 1000px) {
  .masthead { column-gap: 1rem; padding-inline: 0.75rem; font-size: 11px; }
  .masthead hgroup { min-width: 8.5rem; }

  /* Over a picture that's had to shrink, the score goes up beside the title, to cover less of the net. */
  @media (max-width: 440px) {
    .shrunk .masthead { gap: 0 0.25rem; }
    .shrunk .score { column-gap: 0.5em; }
    .shrunk .account { order: 1; width: 100%; justify-content: center; }
  }
}

@media (max-aspect-ratio: 4 / 5) {
  .masthead { flex-direction: column; align-items: center; padding-inline: 0.25rem; font-size: min(14px, 3.3vw); text-align: center; }
  .masthead hgroup, .score { flex: none; }
}

/* ## What lies over the picture. layout.Main sets --span, which is the world's unit, --jar-spacing and each --frame-*. */

/* The bottom of the frame is only a mark on the picture. It has gaps, and the daylight doesn't change it. */
.boundary {
  position: fixed;
  top: calc(var(--frame-top) + var(--frame-height));
  left: var(--frame-left);
  width: var(--frame-width);
  max-width: none;
  margin: 0;
  padding-top: calc(0.8 * var(--span));
  background: linear-gradient(90deg, transparent 30%, #f3f7fa99 0 70%, transparent 0) 0 0 / calc(4 * var(--span)) 2px repeat-x;
  color: #e2eaf2;
  font-size: max(clamp(9px, 5 * var(--span), 11px), 1.9 * var(--span));
  line-height: 1.15;
  letter-spacing: 0.08em;
  text-align: center;
  filter: drop-shadow(0 0 2px #0a1424);
  pointer-events: none;
}

.leaks {
  position: fixed;
  top: var(--frame-top);
  left: var(--frame-left);
  width: var(--frame-width);
  max-width: none;
  height: var(--frame-height);
  overflow: visible;
  fill: var(--leak);
  stroke: #fff;
  stroke-width: 1px;
  pointer-events: none;
}
.leaks circle { vector-effect: non-scaling-stroke; }
.leak-key::before { content: ""; display: inline-block; width: 0.8em; height: 0.8em; margin-right: 0.4em; border: 1px solid #fff; border-radius: 50%; background: var(--leak); vertical-align: -0.05em; }

/* This is the grass below the jars. Where it's too shallow, the toolbar pushes their labels up.
   It stands on the bottom of the window, so that the toolbar can be measured before the picture is placed. */
.foreground {
  --margin: clamp(0.2rem, 0.9vh, 0.75rem);
  position: fixed;
  inset: auto 0 var(--margin);
  height: calc(100% - var(--margin) - (var(--frame-top) + var(--frame-to-ground) + var(--span)));
  display: flex;
  flex-direction: column;
  align-items: center;
  justify-content: flex-end;
  pointer-events: none;
}

/* Each label is as wide as the gap between jars. */
.jars { display: flex; margin: 0 auto auto var(--frame-left); padding: 0; }
.jars li { display: grid; justify-content: center; justify-items: center; width: var(--jar-spacing); margin: 0; font-size: max(12px, 2.1 * var(--span)); line-height: 1.15; white-space: nowrap; font-variant-numeric: tabular-nums; text-shadow: 0 0 5px black; }
.jars b { font-weight: 500; }
.jars small { color: #bccdc8; font-size: 0.78em; }

/* ## The toolbar. It's under the jars, or else beside the net in a low window. */

.toolbar {
  display: flex;
  flex-wrap: wrap;
  align-items: center;
  justify-content: center;
  gap: 0.25rem;
  margin-inline: 0.5rem;
  padding: 0.2rem;
  border: 1px solid #ffffff1c;
  border-radius: 14px;
  background: #0b151bdd;
  pointer-events: auto;
}
.toolbar [aria-pressed="true"] { color: #0b151b; background: #bfe6f2; }
.fog { display: flex; align-items: center; gap: 0.5rem; padding-inline: 0.6rem; }
.fog input { width: 5.5rem; }
.trial { min-width: 5.2em; }

/* In a narrow window or a low one, it gives up its icons before it takes another row from the picture. */
@media (max-width: 920px), (max-height: 560px) and (min-aspect-ratio: 7 / 4) {
  .toolbar { gap: 0.25rem 0.1rem; }
  .toolbar > button:not(.icon) { min-width: 2.9rem; padding-inline: 0.3rem; }
  .toolbar > button:not(.icon) svg, .toolbar .segmented svg { display: none; }
  .toolbar .segmented button { padding-inline: 0.55rem; }
  .toolbar > .icon { width: 2rem; min-width: 0; }
  .fog { padding-inline: 0.3rem; }
  .fog input { width: 3.2rem; }
}

/* A low window has no room under the jars, so the toolbar goes beside the net, and the rest make way. */
@media (max-height: 560px) and (min-aspect-ratio: 7 / 4) {
  main { --toolbar-width: 7rem; }
  .toolbar { position: fixed; inset: auto auto 0.4rem 0.1rem; width: var(--toolbar-width); margin: 0; }
  .toolbar .segmented { flex-wrap: wrap; width: 100%; height: auto; }
  .toolbar .segmented button { flex: 1 0 40%; padding-inline: 0; }
  .panels { margin-left: calc(var(--toolbar-width) + 0.3rem); }

  /* With buttons for a finger, it reaches up over the line where these are. */
  @media (max-height: 400px) and (pointer: coarse) {
    .masthead :is([role="timer"], .leak-key) { margin-left: var(--toolbar-width); }
  }
}

/* ## The result and the board. They're one above the other, or else side by side in a wide window. */

/* The panels stand on the toolbar, however many rows it has. They're opaque, so that the daylight doesn't matter. */
.dock { position: relative; display: flex; justify-content: center; width: 100%; }
.panels {
  position: absolute;
  inset: auto 0.5rem calc(100% + 0.3rem) auto;
  display: flex;
  flex-direction: column;
  gap: 0.3rem;
  width: min(21rem, 100% - 1rem);
  max-height: calc(100dvh - 100% - 1.4rem);
  overflow-y: auto;
  border-radius: 14px;
  font-size: 13px;
  font-variant-numeric: tabular-nums;
  pointer-events: auto;
}
.panels section { flex: none; padding: 0.35rem 0.75rem 0.6rem; border: 1px solid #ffffff1c; border-radius: 14px; background: #0b151b; }
.panels header { display: flex; align-items: center; justify-content: space-between; margin-right: -0.4rem; }
.panels h2 { margin: 0; font: 400 1.1rem / 1.2 Georgia, serif; }
.panels dl, .panels dd { margin: 0; }
.panels dt { color: #c3d0dc; font-size: 1em; }
.panels p { margin: 0.4rem 0 0; font-size: 12px; }
.figures { display: grid; grid-template-columns: 1fr auto; gap: 1rem; }
.parts, .standing { display: flex; flex-direction: column; justify-content: space-between; gap: 0; }
.parts > div { display: flex; justify-content: space-between; gap: 0.5rem; }
.parts > div:first-child > * { color: #ffe2b0; font-weight: 600; }
.parts > div:last-child { margin-top: 2px; padding-top: 2px; border-top: 1px solid #ffffff55; }
.standing > div { display: flex; flex-direction: column-reverse; gap: 0; line-height: 1.2; text-align: right; }
.standing dd { color: #ffe2b0; font-size: 1.25em; }

.board tr { --row-background: #0b151b; }
.board tbody tr:has(.row-link:enabled):hover { --row-background: #1a2c38; }
.board [role="tab"] { font-size: 1em; }
.board [role="tabpanel"] { padding: 0; }
.board :is(th, td) { height: auto; padding: 0.2rem 0 0.2rem 0.4rem; font-size: 12px; white-space: nowrap; }
.board :is(th, td):first-child { padding-left: 0; }
.board .row-link { display: flex; align-items: center; gap: 0.3rem; font-size: inherit; white-space: normal; }
.board .row-link svg { flex: none; width: 2.9rem; height: 1.5rem; overflow: visible; background: #22394a; stroke: #d9f1fa; stroke-width: 0.5px; }
.board .row-link path { vector-effect: non-scaling-stroke; }

/* A wide window has room for a panel on each side of the net. */
@media (min-width: 800px) and (min-aspect-ratio: 3 / 2) {
  .panels { left: 0.5rem; flex-direction: row; align-items: end; width: auto; height: 100dvh; overflow: visible; pointer-events: none; }
  .panels section { width: 19rem; max-height: 100%; overflow-y: auto; pointer-events: auto; }
  .panels .board { width: 21rem; margin-left: auto; }
}

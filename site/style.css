@import "stet/look";

@palette { color: #0f766e; gray: warm }

:root {
  --radius: 0.6rem;
  --font-heading: "Iowan Old Style", "Palatino Linotype", Palatino, Georgia, "Liberation Serif", serif;

  --paper: light-dark(#f6f3ec, #0f0d0b);
  --ribbon: light-dark(#dcebe4, #23382f);
  --spine: light-dark(#94b5a7, #55796a);
  --rod: light-dark(#7d8884, #93a09b);
  --good: light-dark(#14733f, #6fd89a);
  --bad: light-dark(#b8341b, #ff9a80);
  --near: light-dark(#935c00, #f2bd5a);
}

/* The elements have the colors that chemists' models give them. */
.carbon { --atom: light-dark(#46535a, #66757d); --on-atom: white }
.nitrogen { --atom: #2f68d8; --on-atom: white }
.oxygen { --atom: #d63f38; --on-atom: white }
.sulfur { --atom: #efc030; --on-atom: #3b2e00 }

body { background: var(--paper) }
h1, h2, h3, p, figure { margin: 0 }

.page { max-width: 72rem; min-height: 100dvh; margin: 0 auto; padding: 0 1.25rem 2rem; outline: none }
.masthead { display: flex; flex-wrap: wrap; align-items: center; gap: 0 1rem; padding: 0.75rem 0 1rem }
.masthead h1 { display: flex; align-items: center; gap: 0.5rem; margin-right: auto; font-size: 1.4rem }

.panel { border: 1px solid var(--border); border-radius: 1rem; background: var(--card) }

.with-aside { display: grid; grid-template-columns: minmax(0, 1fr) 19rem; align-items: start; gap: 1rem }
.with-aside > aside { padding: 1rem }
aside h2 { font-size: 1rem }

/*
 * The board takes whatever height the window has left, so that the buttons stay in view. What's
 * around it was measured in Chromium, so measure again if any of those parts changes its height.
 */
.workbench {
  /* The masthead is 4.1rem, the prompt 4.6, the guidance 1.4, the tools 5.8, Check's row 3.3 and the page's foot 2. */
  --around-board: 21.5rem;
  --for-pair: 0rem;
  --for-fingers: 0rem;

  /* These two are a matter of taste. A shorter window scrolls, and a taller one has room to spare. */
  --least-board: 16rem;
  --most-board: 34rem;

  --board-height: clamp(
    var(--least-board),
    100dvh - var(--around-board) - var(--for-pair) - var(--for-fingers),
    var(--most-board)
  );

  background-image: radial-gradient(var(--border) 1px, transparent 1.2px);
  background-size: 1.4rem 1.4rem;
  overflow: clip;
}

/* A pair has a notice above its boards and a gap below them. They're narrower, so they can be shorter. */
.workbench.pair { --for-pair: 2.5rem; --least-board: 15rem; --most-board: 32rem }

.prompt { padding: 0.9rem 0.5rem 0; text-align: center }
.prompt p { color: var(--muted-foreground); font-size: 0.9rem }
.prompt h2 { font: 700 2.1rem/1.15 var(--font-heading) }

@media (max-width: 60rem) {
  .with-aside { grid-template-columns: minmax(0, 1fr) }
}

@media (max-width: 40rem) {
  .page { padding-inline: 0.625rem }
  .masthead { padding: 0.25rem 0 0.6rem }
  .masthead [role="tablist"] { order: 1; width: 100% }
}

/* The tabs, the guidance and the tools each take a second row, which adds 6rem. Most of the page's foot is given up. */
@media (max-width: 40rem) {
  .workbench, .workbench.pair { --around-board: 26rem; --least-board: 14rem; --most-board: 30rem }
}

/* For a finger the look makes the masthead 1.5rem taller, and Check's row 0.75. Free build has no such row, so it has the room. */
@media (max-width: 40rem) and (pointer: coarse) {
  .workbench.round { --for-fingers: 2.25rem }
}

@media (max-width: 23rem) {
  .masthead [role="tablist"] { justify-content: space-between; gap: 0.4rem }
}

.workbench {
  display: grid;
  grid-template:
    "heading heading counts" auto
    "target  in-hand side" auto
    "rack    rack    side" 1fr
    / 1fr 1fr 330px;
  gap: 10px 28px;
}

header { grid-area: heading }

.keep { grid-area: counts; align-self: center }
.counts { grid-area: counts; display: flex; align-self: center; margin: 0; text-align: center }
.counts div { flex: 1 }
.counts div + div { border-inline-start: 1px solid var(--border) }
dt { font-size: 0.8rem; color: var(--muted-foreground) }
dd { margin: 0; font: 2.3rem/1.15 var(--font-heading); font-variant-numeric: lining-nums }
.over dd { color: #ff8a7a }

figure {
  justify-self: center;
  width: min(100%, max(250px, 100dvh - 370px));
  margin: 0;
}

.target { grid-area: target }
.in-hand { grid-area: in-hand }
figcaption { margin: 0; text-align: center; font: italic 1.05rem var(--font-heading) }

/* Until the target is enlarged, only its plus button shows, in the corner that the slice leaves. */
.target :global(.zoomable-frame) { border-radius: 50% }
.target :global(:has(> button):not(.controls)) { flex-direction: row-reverse; inset: auto 0 0 auto }
.target :global(:not(.controls) > button) { background: #352c3a }
.target :global(button:is(:disabled, [aria-disabled="true"]):not(:focus-visible)) { visibility: hidden }

/* The ring goes outside the frame, where the enlarged slice can't cover it. */
.target :global(.zoomable-frame:focus-visible) { outline-offset: 1px }

.rack { grid-area: rack; display: grid; gap: 6px; align-content: start }
[role="status"] { margin: 0; min-height: 1.5em; color: var(--ember) }

aside {
  grid-area: side;
  display: flex;
  flex-direction: column;
  gap: 16px;
  padding: 16px;
  border: 1px solid var(--border);
  border-radius: 16px;
  background: #ffffff08;
}

.corrections { display: flex; flex-wrap: wrap; gap: 6px; margin-top: auto }
.corrections button { flex: auto; padding-inline: 6px; font-size: 0.9rem }
.corrections small { width: 100%; text-align: center; font-size: 0.75rem; color: var(--muted-foreground) }

@media (width < 900px) {
  .workbench {
    grid-template: "heading heading" "counts counts" "target in-hand" "rack rack" "side side" / 1fr 1fr;
    gap: 8px;
  }

  .counts div { display: flex; gap: 8px; align-items: baseline; justify-content: center }
  [role="status"] { min-height: 3em; font-size: 0.9rem; align-content: center }
  dd { font-size: 1.4rem }
  aside { gap: 10px; padding: 0; border: 0; background: none }
}

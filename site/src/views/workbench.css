.workbench {
  --widest-slice: max(250px, 100dvh - 370px);
  display: grid;
  grid-template:
    "heading heading counts" auto
    "target  in-hand side" auto
    "status  status  side" auto
    "rack    rack    side" 1fr
    / 1fr 1fr 330px;
  gap: 10px 28px;
}

header { grid-area: heading }

.keep { grid-area: counts; align-self: center }
.counts { grid-area: counts; display: flex; align-self: center; margin: 0; text-align: center }
.counts div { flex: 1 }
.counts div + div { border-inline-start: 1px solid var(--border) }
dt { font-size: 0.8rem; color: var(--muted-foreground) }
dd { margin: 0; font: 2.3rem/1.15 var(--font-heading); font-variant-numeric: lining-nums }
.over dd { color: #ff8a7a }

.slices { display: contents }

figure {
  justify-self: center;
  width: min(100%, var(--widest-slice));
  margin: 0;
}

.target { grid-area: target }
.in-hand { grid-area: in-hand }
figcaption { margin: 0; text-align: center; font: italic 1.05rem var(--font-heading) }

/* Until the target is enlarged, only its plus button shows, in the corner that the slice leaves. */
.target :global(.zoomable-frame) { border-radius: 50% }
.target :global(:has(> button):not(.controls)) { flex-direction: row-reverse; inset: auto 0 0 auto }
.target :global(:not(.controls) > button) { background: #352c3a }
.target :global(button:is(:disabled, [aria-disabled="true"]):not(:focus-visible)) { visibility: hidden }

/* The ring goes outside the frame, where the enlarged slice can't cover it. */
.target :global(.zoomable-frame:focus-visible) { outline-offset: 1px }

.rack { grid-area: rack; display: grid; gap: 6px; align-content: start }
[role="status"] { grid-area: status; margin: 0 0 -4px; min-height: 1.5em; color: var(--ember) }

aside {
  grid-area: side;
  display: flex;
  flex-direction: column;
  gap: 16px;
  padding: 16px;
  border: 1px solid var(--border);
  border-radius: 16px;
  background: #ffffff08;
}

.corrections { display: flex; flex-wrap: wrap; gap: 6px; margin-top: auto }
.corrections button { flex: auto; padding-inline: 6px; font-size: 0.9rem }
.corrections small { width: 100%; text-align: center; font-size: 0.75rem; color: var(--muted-foreground) }

@media (width < 900px) {
  .workbench { display: flex; flex-direction: column; gap: 8px }
  .keep, .counts { align-self: stretch }
  .slices { display: grid; grid-template: "target in-hand" "status status" / 1fr 1fr; gap: 0 8px }

  .counts div { display: flex; gap: 8px; align-items: baseline; justify-content: center }
  [role="status"] { margin: 0; min-height: 3em; font-size: 0.9rem; align-content: center }
  dd { font-size: 1.4rem }
  aside { gap: 10px; padding: 0; border: 0; background: none }
}

/* On a short phone, the slices leave room for the rack and the tools. */
@media (480px <= height < 600px) and (orientation: portrait) {
  .workbench { --widest-slice: 32dvh }
}

/* A phone that's on its side has no room to hold the slices still. */
@media (width < 900px) and (height >= 600px), (480px <= height < 600px) and (orientation: portrait) {
  .slices {
    position: sticky;
    top: 0;
    z-index: 1;
    margin-inline: -12px;
    padding-inline: 12px;
    background: #1f1823;
    box-shadow: 0 0 6px 2px #1f1823;
  }

  /* Whatever gets the focus comes out from under the slices, their captions and three lines of text. */
  :is(.rack, aside) :global(:is(ol, button)) { scroll-margin-top: calc(min(50vw - 16px, var(--widest-slice)) + 150px) }
}

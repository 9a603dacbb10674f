.showcase {
  width: min(100%, max(320px, 100dvh - 130px));
  border-radius: 24px;
  outline-offset: -6px;
  cursor: grab;
  touch-action: pan-y;
  user-select: none;
}

canvas { aspect-ratio: 1 }
.showcase:active { cursor: grabbing }
.controls { display: flex; flex-wrap: wrap; gap: 4px 12px; align-items: center; justify-content: center }
small { color: var(--muted-foreground) }

ol {
  display: flex;
  flex-wrap: wrap;
  gap: 2px;
  margin: 0;
  padding: 6px;
  list-style: none;
  border: 1px solid var(--border);
  border-radius: 14px;
  outline: none;
  background: #0005;
}

ol.choosing { border-color: var(--ember) }

/* The samples shrink to share one row, until they'd be too small to read. */
li { flex: 0 0 clamp(36px, 100% / var(--rods) - 2px, 64px); min-width: 0; margin: 0 }

.sample {
  display: grid;
  gap: 0;
  width: 100%;
  padding: 4px 4px 0;
  border-radius: 10px;
  font-size: 0.75rem;
  color: var(--muted-foreground);
}

.number { display: flex; gap: 2px; align-items: center; justify-content: center; line-height: 1.5 }
.number :global(svg) { width: 1em; height: 1em }

button.sample { cursor: pointer }
button.sample:hover { background: #ffffff1a }
.in-hand .sample { background: #ffffff1f; box-shadow: inset 0 0 0 1px #ffffff80; color: var(--foreground) }
.choosing .in-hand { opacity: 0.3 }
button.heart { background: #ff9d4222; color: var(--ember) }
button.heart:hover { background: #ff9d4255 }

@media (width < 900px) {
  li { flex-basis: min(56px, 12.5% - 2px) }
}

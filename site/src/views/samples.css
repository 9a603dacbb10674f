ol {
  display: flex;
  gap: 2px;
  margin: 0;
  padding: 6px;
  list-style: none;
  border: 1px solid var(--border);
  border-radius: 14px;
  outline: none;
  background: #0005;
}

ol.choosing { border-color: var(--ember) }
li { flex: 0 1 64px; min-width: 0; margin: 0 }

.sample {
  display: grid;
  gap: 0;
  width: 100%;
  padding: 4px 4px 0;
  border-radius: 10px;
  text-align: center;
  font-size: 0.75rem;
  color: var(--muted-foreground);
}

.in-hand .sample { color: var(--foreground) }
.choosing .in-hand { opacity: 0.3 }
button.sample { background: #ff9d4222; color: var(--ember); cursor: pointer }
button.sample:hover { background: #ff9d4255 }

@media (width < 900px) {
  ol { flex-wrap: wrap }
  li { flex-basis: min(56px, 12.5% - 2px) }
}

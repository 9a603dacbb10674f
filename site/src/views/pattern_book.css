ul {
  display: grid;
  grid-template-columns: repeat(auto-fill, minmax(max(150px, 15%), 1fr));
  gap: 12px;
  margin: 18px 0 0;
  padding: 0;
  list-style: none;
}

section { display: flex; flex-wrap: wrap; gap: 0 24px; align-items: center; justify-content: space-between; margin-top: 32px }
section ul { width: 100% }
h3 { margin: 0; font-size: 1.5rem }

li { display: grid; margin: 0 }

.pattern {
  display: grid;
  gap: 0;
  align-content: start;
  justify-items: center;
  padding: 10px;
  border: 1px solid var(--border);
  border-radius: 16px;
  background: #ffffff08;
  text-align: center;
  cursor: pointer;
}

.pattern:hover { border-color: var(--ember) }
.pattern :global(canvas) { max-width: 116px; transition: rotate 0.8s }
.pattern:hover :global(canvas) { rotate: 20deg }
strong { margin-top: 2px; font: 1.1rem var(--font-heading) }
small { color: var(--muted-foreground) }

.blank {
  display: grid;
  place-items: center;
  width: 104px;
  height: 104px;
  margin: 6px;
  border: 2px dashed var(--ember);
  border-radius: 50%;
  color: var(--ember);
}

.blank :global(svg) { width: 40px; height: 40px }

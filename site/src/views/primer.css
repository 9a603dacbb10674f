section { display: grid; gap: 10px; padding-top: 14px; border-top: 1px solid var(--border) }
p { margin: 0; font-size: 0.9rem; color: var(--muted-foreground) }
ol { display: grid; grid-template-columns: repeat(4, 1fr); gap: 4px; margin: 0; padding: 0; list-style: none }
li { margin: 0; text-align: center; font: italic 0.95rem var(--font-heading) }

@media (width < 900px) {
  section { order: 1 }
}

fieldset { display: flex; gap: 8px; align-items: center; color: var(--muted-foreground) }
fieldset:disabled { opacity: 0.5 }
span { margin-inline-end: 4px }
.pot { width: 24px; height: 24px }
.primary { width: 100%; height: 44px }

fieldset {
  display: grid;
  grid-template-columns: repeat(4, 1fr);
  gap: 6px;
  margin: 0;
  padding: 0;
  border: 0;
}

fieldset.shapes { grid-template-columns: repeat(5, 1fr) }

legend {
  margin-bottom: 6px;
  padding: 0;
  font: 1.15rem var(--font-heading);
}

legend small {
  margin-inline-start: 0.6em;
  font: 0.8rem var(--font-sans);
  color: var(--muted-foreground);
}

.tool {
  flex-direction: column;
  gap: 3px;
  height: auto;
  min-width: 0;
  padding: 8px 0 4px;
  font-size: 0.8rem;
}

.tool[aria-pressed="true"] { border-color: var(--ember); box-shadow: 0 0 14px -2px var(--ember) }
.pot, svg { width: 34px; height: 34px; transition: scale 0.15s }
.tool:hover:enabled > * { scale: 1.12 }

.pot {
  border-radius: 50%;
  background-image: radial-gradient(circle at 34% 26%, #fffc 0 5%, #fff3 16%, #0000 48%, #0006);
}

polygon { fill: #ecd9bd }
circle { fill: var(--ember) }

@media (width < 900px) {
  fieldset { grid-template-columns: repeat(auto-fit, minmax(38px, 1fr)); gap: 4px }
  .tool { font-size: 0.7rem }
  .pot, svg { width: 28px; height: 28px }
}

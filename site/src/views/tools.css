fieldset {
  display: grid;
  grid-template-columns: repeat(4, 1fr);
  gap: 6px;
}

fieldset.shapes { grid-template-columns: repeat(5, 1fr) }

.tool {
  flex-direction: column;
  gap: 3px;
  height: auto;
  min-width: 0;
  padding: 8px 0 4px;
  font-size: 0.8rem;
}

.tool[aria-pressed="true"] { border-color: var(--ember); box-shadow: 0 0 14px -2px var(--ember) }
.pot, svg { width: 34px; height: 34px; transition: scale 0.15s }
.tool:hover:enabled > * { scale: 1.12 }

polygon { fill: #ecd9bd }
circle { fill: var(--ember) }

@media (width < 900px) {
  fieldset { grid-template-columns: repeat(auto-fit, minmax(38px, 1fr)); gap: 4px }
  .tool { font-size: 0.7rem }
  .pot, svg { width: 28px; height: 28px }
}

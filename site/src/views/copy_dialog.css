.copier {
  display: grid;
  grid-template:
    "preview title" auto
    "preview ." auto
    "preview ." auto
    "preview ." 1fr
    "preview ." auto
    / 1fr 370px;
  gap: 16px 28px;
  width: 900px;
  max-width: calc(100vw - 16px);
  max-height: calc(100dvh - 16px);
  background: #1f1823;
}

.copier > * { margin: 0 }
h2 { grid-area: title; font-size: 1.7rem }
.preview { grid-area: preview; place-self: center; width: min(100%, max(200px, 100dvh - 80px)) }
fieldset { display: grid; grid-template-columns: repeat(8, 1fr); gap: 2px }

.choice { flex-direction: column; gap: 3px; height: auto; min-width: 0; padding: 7px 0 3px; font-size: 0.7rem }
.choice[aria-pressed="true"] { background: #ff9d4222; box-shadow: inset 0 0 0 2px var(--ember) }
.choice:disabled { opacity: 0.25 }
.pot { width: 28px; height: 28px }

[role="status"] { color: var(--ember) }
footer { display: flex; gap: 8px }
footer button { flex: 1; height: 44px }

@media (width < 700px) {
  .copier { grid-template: "title" "preview" / 1fr; gap: 10px; width: 420px; padding: 14px }
  .preview { width: min(100%, max(200px, 100dvh - 420px)) }
  h2 { font-size: 1.5rem }
}

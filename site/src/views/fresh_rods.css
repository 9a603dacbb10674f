fieldset { display: flex; flex-wrap: wrap; gap: 2px 16px; align-items: center }
p { margin: 0; font: 1.15rem var(--font-heading) }
small { margin-inline-start: 0.6em; font: 0.8rem var(--font-sans); color: var(--muted-foreground) }
.rods { display: flex; flex: 1 0 min(100%, 400px); gap: 4px }

button {
  flex: 0 1 64px;
  flex-direction: column;
  gap: 5px;
  height: auto;
  min-width: 0;
  padding: 11px 0 2px;
  font-size: 0.7rem;
}

.rod {
  width: 84%;
  height: 9px;
  border-radius: 3px;
  background-image: linear-gradient(#fff2, #fffa 25%, #0000 55%, #0006);
  rotate: -16deg;
}

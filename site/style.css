@import "stet/look";

/* The page is a hot shop at night, lit by its furnace, so it's always dark. */
@palette { color: #ff9d42; gray: warm }

:root {
  --ember: #ffab5c;
  --font-heading: "Iowan Old Style", "Palatino Linotype", Palatino, Georgia, "Liberation Serif", serif;
  --font-size: 15px;
  --radius: 10px;
}

/* Borders and buttons are translucent, so that they take on the glow behind them. */
.page { --border: #ffffff1c; --secondary: #ffffff14; --muted: #ffffff14 }

body {
  min-height: 100dvh;
  background:
    radial-gradient(70% 55% at 50% 112%, #c2480f44, #0000),
    radial-gradient(90% 70% at 35% 35%, #2b2130, #0000),
    #120e12;
}

h1, h2, h3 { font-family: var(--font-heading); font-weight: 400; letter-spacing: 0 }
h2 { font-size: 2.1rem }
hgroup { display: grid; gap: 2px }
hgroup > * { margin: 0 }
canvas { display: block; width: 100%; height: auto }

.page { max-width: 1700px; margin-inline: auto; padding: 0 28px 20px; background: none }

.page > header {
  display: flex;
  flex-wrap: wrap;
  align-items: center;
  justify-content: space-between;
  gap: 0 24px;
  min-height: 56px;
  margin-bottom: 14px;
  border-bottom: 1px solid var(--border);
}

h1 { display: flex; gap: 10px; align-items: center; margin: 0; font-size: 1.35rem; font-style: italic }

[role="tablist"] { align-self: end; border: 0; box-shadow: none }
[role="tabpanel"] { padding: 0 }

fieldset { min-width: 0; margin: 0; padding: 0; border: 0 }

legend {
  margin-bottom: 6px;
  padding: 0;
  font: 1.15rem var(--font-heading);
}

legend small {
  margin-inline-start: 0.6em;
  font: 0.8rem var(--font-sans);
  color: var(--muted-foreground);
}

.pot {
  border-radius: 50%;
  background-image: radial-gradient(circle at 34% 26%, #fffc 0 5%, #fff3 16%, #0000 48%, #0006);
}

.pot[aria-pressed="true"] { box-shadow: 0 0 0 2px #1c1620, 0 0 0 4px var(--ember) }

.hinted { outline: 2px dashed #ffe08a; outline-offset: 1px }

/* These two are marked where the focus ring goes, so the ring has to differ from the mark. */
.pot[aria-pressed="true"]:focus-visible { outline-offset: 6px }
.hinted:focus-visible { outline: 3px solid #ffe08a }

.notices {
  position: fixed;
  inset: auto 16px 16px;
  z-index: 2;
  width: fit-content;
  margin-inline: auto;
}

.notices > div > div {
  display: flex;
  gap: 16px;
  align-items: center;
  justify-content: space-between;
  margin-top: 8px;
  padding: 10px 16px;
  border-radius: var(--radius);
  background: var(--foreground);
  color: var(--background);
}

.notices button { flex: none; padding: 0; background: none; color: inherit; text-decoration: underline }

.eyebrow {
  font-size: 0.72rem;
  letter-spacing: 0.14em;
  text-transform: uppercase;
  color: var(--ember);
}

@media (width < 900px) {
  h2 { font-size: 1.5rem }
  .page { padding-inline: 12px }
  .page > header { min-height: 0; margin-bottom: 10px; padding-top: 8px }
}

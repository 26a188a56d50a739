@import "stet/look";

/* The page is a living room at night. Color is kept for the people, so the buttons are plain ink. */
@palette { color: #7b6cf0; buttons: ink }

:root {
  --radius: 10px;
  --font-heading: "Iowan Old Style", "Palatino Linotype", Palatino, Georgia, "Liberation Serif", serif;
  --room: #100f1a;
  --panel: #1a1927;
  --well: #13121e;
  --lamp: #ffd98e;
}

body {
  background: radial-gradient(70rem 32rem at 50% -10rem, #2b2550, transparent) no-repeat var(--room);
}

.app { min-height: 100dvh; outline: none }

.panel {
  min-width: 0;
  padding: clamp(1rem, 2.5vw, 1.5rem);
  border: 1px solid var(--border);
  border-radius: 16px;
  background: var(--panel);
}

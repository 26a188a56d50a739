@import "stet/look";

/* The page is a living room at night. Color is kept for the people, so the buttons are plain ink. */
@palette { color: #7b6cf0; buttons: ink }

:root {
  --radius: 10px;
  --font-heading: "Iowan Old Style", "Palatino Linotype", Palatino, Georgia, "Liberation Serif", serif;

  /* The light colors are for printing. */
  --room: light-dark(white, #100f1a);
  --panel: light-dark(white, #1a1927);
  --well: light-dark(#f4f3f9, #13121e);
  --lamp: light-dark(#8a5a00, #ffd98e);
  --open: #56546f;
  --set-aside: #37364b;
  --guest: #c9b79c;

  /* Stet's tables, dialogs and fields take the room's colors. */
  --background: var(--panel);
  --card: var(--well);
  --popover: light-dark(white, #201f30);
  --muted: light-dark(#f4f3f9, #232235);
  --secondary: light-dark(#ecebf4, #2b2a40);
  --accent: light-dark(#e8e6f2, #2f2d46);
  --border: light-dark(#dddbe8, #2e2d42);
}

body {
  background: radial-gradient(70rem 32rem at 50% -10rem, #2b2550, transparent) no-repeat var(--room);
}

h1, h2 { margin: 0; font-family: var(--font-heading) }
h2 { font-size: 1.5rem }

.app { min-height: 100dvh; outline: none }

.panel {
  min-width: 0;
  padding: clamp(1rem, 2.5vw, 1.5rem);
  border: 1px solid var(--border);
  border-radius: 16px;
  background: var(--panel);
}

/* An element with a shade gives `--who` to itself and to all that's in it. */
.shade-0 { --who: #ff8f70 }
.shade-1 { --who: #5cbcff }
.shade-2 { --who: #d29bff }
.shade-3 { --who: #93df6b }
.shade-4 { --who: #ffd24f }
.shade-5 { --who: #45e0cd }
.shade-6 { --who: #ff7eb9 }
.shade-7 { --who: #8f9bff }

.face { flex: none; background: var(--who); color: var(--room); font-weight: 700; box-shadow: none }

@import "stet/look";

@palette { color: #c48a32; gray: warm }

/* Everything is amber on near-black, whatever the device prefers, so that no light spills onstage. */
:root.dark {
  color-scheme: dark;
  forced-color-adjust: none;

  --amber: #c48a32;
  --amber-soft: #a77a36;
  --amber-edge: #80602c;
  --amber-spent: #68502a;
  --amber-off: #33270f;
  --amber-wash: #1a1207;
  --panel: #0b0907;

  --background: #060504;
  --foreground: var(--amber);
  --muted-foreground: var(--amber-soft);
  --primary-text: var(--amber);
  --card: var(--panel);
  --popover: var(--panel);
  --sidebar: var(--panel);
  --muted: var(--amber-wash);
  --secondary: var(--amber-wash);
  --accent: var(--amber-wash);
  --selected: var(--amber-wash);
  --border: #241b0d;
  --input: var(--amber-edge);
  --ring: var(--amber);

  --radius: 6px;
  --font-size: 1rem;
  --font-heading: "Iowan Old Style", "Palatino Linotype", Palatino, Georgia, "Liberation Serif", serif;
  --font-legend: ui-monospace, "SF Mono", Menlo, Consolas, "DejaVu Sans Mono", monospace;

  accent-color: var(--amber-edge);
  scrollbar-color: var(--amber-off) var(--background);
  -webkit-tap-highlight-color: transparent;
}

::selection { color: var(--amber); background: var(--amber-off) }

/* Stet's look would give these a high-contrast theme's own colors. */
@media (forced-colors: active) {
  :focus-visible { outline-color: var(--ring) }
  button[aria-pressed="true"] { background: var(--selected) }
}

h1, h2, h3, p, ul, ol, figure { margin: 0 }

button { touch-action: manipulation }

/* The small lettering that's engraved on the panel. */
.legend {
  font: 500 0.72rem/1.3 var(--font-legend);
  letter-spacing: 0.12em;
  text-transform: uppercase;
  color: var(--amber-soft);
}

.panel {
  min-width: 0;
  padding: var(--inset);
  border: 1px solid var(--border);
  border-radius: 10px;
  background: var(--panel);
}

dialog, .toast { border: 1px solid var(--amber-off); box-shadow: none }
dialog::backdrop { background: rgb(0 0 0 / 80%) }

/* The dimmer sets --brightness. Dialogs and toasts are above the page, so each is dimmed by itself. */
.console, dialog, .toasts { filter: brightness(var(--brightness)) }
body { background: black }

@media (pointer: coarse), (width < 44rem) {
  .for-keyboards { display: none }
}

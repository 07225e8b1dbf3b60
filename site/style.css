@import "stet/look";

@palette { color: #ffc857; gray: cool }

:root {
  --font-heading: "Iowan Old Style", "Palatino Linotype", Palatino, Georgia, "Liberation Serif", serif;
  --night: #090b1a;
  --panel: #12152b;
  --edge: #262b4d;
  --faint: #a0a7cc;
  --ink: #ffc857;
  --bolt: #f1ecff;
  --glow: #a48bff;
  background: var(--night);
}

/* It's always night here, and the look's buttons and dialogs take their colors from the sky. */
.page {
  --background: var(--night);
  --card: var(--panel);
  --popover: var(--panel);
  --muted: #1d2140;
  --secondary: #262b52;
  --accent: #313869;
  --border: var(--edge);
  --muted-foreground: var(--faint);
}

body { background: none }

/* Each post has a color, which its mast, its trace and its arcs share. */
.post-0 { --post: #56d4f5 }
.post-1 { --post: #ff86b8 }
.post-2 { --post: #86e8a0 }

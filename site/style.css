@import "stet/look";

@palette { color: #f5a623; gray: cool }

/* It's always a rainy evening here. Red is kept for broken clues. */
:root {
  color-scheme: dark;
  --background: light-dark(white, #131b2e);
  --card: light-dark(white, #1c2740);
  --popover: light-dark(white, #1c2740);
  --secondary: light-dark(white, #222f4c);
  --accent: light-dark(white, #222f4c);
  --muted: light-dark(white, #222f4c);
  --muted-foreground: light-dark(black, #a9b6d2);
  --border: #33415f;
  --radius: 10px;
  --font-size: 16px;
  --font-heading: "Iowan Old Style", "Palatino Linotype", Palatino, Georgia, serif;

  --ink: #101729;
  --prose: #c2cde4;
  --cream: #fff3d6;
  --marigold: #f5a623;
  --lamplight: #ffd98a;
  --puddle: #1f5c99;
  --water: #8fd0ff;
  --broken: #dc2f3c;
  --met: #a5eec4;
  --best: #5ff2d6;
  --worst: #d5a8ff;
}

body {
  min-height: 100dvh;
  background: radial-gradient(120% 80% at 35% 0%, #2a3a60, var(--background) 70%) no-repeat var(--background);
}

h1, h2, h3 { font-family: var(--font-heading) }
svg text { font-weight: 700; text-anchor: middle; dominant-baseline: central }

/* A tooltip lies over cells and buttons, and mustn't take their clicks. */
.click-through { pointer-events: none }

@import "stet/look";

@palette { color: #f2b134; gray: neutral }

/* The page is always dark, so that the picture's brightness is easy to judge. */
:root {
  --font-size: 15px;
  --radius: 8px;
  --panel: #1a1b1e;
  --line: #2a2c31;
  --more: #f2b134;
  --less: #6cb6ff;
  --sharp: #5fd6a2;
  --miss: #ff8a73;
}

body {
  background: #0f1012;
  font-variant-numeric: tabular-nums;
}

h2 {
  margin: 0;
  color: var(--muted-foreground);
  font-size: 0.75rem;
  font-weight: 600;
  letter-spacing: 0.09em;
  text-transform: uppercase;
}

.panel {
  padding: 0.8rem 1rem;
  border: 1px solid var(--line);
  border-radius: 12px;
  background: var(--panel);
}

.panel > header {
  display: flex;
  flex-wrap: wrap;
  align-items: baseline;
  justify-content: space-between;
  gap: 0.2rem 1rem;
  margin-bottom: 0.5rem;
}

.panel > header p {
  margin: 0;
  color: var(--muted-foreground);
  font-size: 0.8rem;
}

button[aria-pressed="true"] { background: #e9eaee; color: #111 }

@media (forced-colors: active) {
  button[aria-pressed="true"] { background: Highlight; color: HighlightText }
}

/* Amber always means more light, and blue less. */
.more { --tone: var(--more) }
.less { --tone: var(--less) }

@import "stet/look";

@palette { color: #ffc21f; gray: cool }

:root {
  --radius: 10px;
  --signal: #ffc933;
  --pass: #4fe393;
  --fail: #ff8266;
}

.app { display: grid; grid-template: auto minmax(0, 1fr) / minmax(0, 1fr); height: 100dvh }

.app > header {
  display: flex;
  align-items: center;
  gap: 0.75rem;
  min-height: 3.25rem;
  padding: 0 1rem;
  border-bottom: 1px solid var(--border);
}
.app > header h1 { margin: 0; font-size: 1.15rem; white-space: nowrap }

.drill { display: grid; grid-template: minmax(0, 1fr) / minmax(0, 1fr) 24rem }

@media (max-width: 760px), (max-height: 500px) {
  .app > header { gap: 0.25rem; min-height: 2.75rem; padding: 0 0.25rem 0 0.75rem }
  .app > header h1 { font-size: 1rem }
  .drill { grid-template-columns: minmax(0, 1fr) min(20rem, 50%) }
}

/* The panel scrolls by itself, so the picture stays in sight while she compares choices. */
@media (max-width: 760px) and (orientation: portrait) {
  .drill { grid-template: minmax(0, 1fr) min(23rem, 58dvh) / minmax(0, 1fr) }
}

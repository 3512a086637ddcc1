@import "stet/look";

/* The screens that the style sheets tell apart. A query can't be given a name, so each has its name
   in a comment. To move a limit, change it in every sheet that's listed here. Sizes are in pixels.

   Tablet        Up to 1000 wide, as at 768 × 1024 and 800 × 600. In stage.css.
   Laptop        Up to 740 high, as at 1280 × 720 and 1366 × 650. In panel.css.
   Narrow        Up to 760 wide: an upright phone, a small one held sideways, or 600 × 960. In this
                 sheet, cab_views.css, progress.css, report.css and stage.css. Each kind of phone
                 below has this width in its query too.
   Phone         Narrow, or up to 500 high, which takes in every phone held sideways. In this sheet,
                 controls.css, panel.css, review.css and stage.css.
   Tall phone    A phone with a touch screen from 671 high, as at 390 × 844. In stage.css.
   Short phone   Narrow and up to 670 high, as at 375 × 667 and 360 × 640. In stage.css. It ends
                 where a tall phone begins.
   Tight phone   Narrow and up to 630 high, as at 320 × 568, or up to 500 high. In controls.css.
   Low           Up to 370 high, as at 640 × 360 and 800 × 360. In panel.css.
   Lowest        Up to 350 high, as at 568 × 320. In panel.css. */

@palette { color: #ffc21f; gray: cool }

:root {
  --radius: 10px;
  --signal: #ffc933;
  --pass: #4fe393;
  --fail: #ff8266;
}

.app { display: grid; grid-template: auto minmax(0, 1fr) / minmax(0, 1fr); height: 100dvh }

.app > header {
  display: flex;
  align-items: center;
  gap: 0.75rem;
  min-height: 3.25rem;
  padding: 0 1rem;
  border-bottom: 1px solid var(--border);
}
.app > header h1 { margin: 0; font-size: 1.15rem; white-space: nowrap }

.drill { display: grid; grid-template: minmax(0, 1fr) / minmax(0, 1fr) 24rem }

@media (max-width: 760px), (max-height: 500px) { /* Phone */
  .app > header { gap: 0.25rem; min-height: 2.75rem; padding: 0 0.25rem 0 0.75rem }
  .app > header h1 { font-size: 1rem }
  .drill { grid-template-columns: minmax(0, 1fr) min(20rem, 50%) }
}

/* The panel scrolls by itself, so the picture stays in sight while she compares choices. */
@media (max-width: 760px) and (orientation: portrait) { /* Narrow, and upright */
  .drill { grid-template: minmax(0, 1fr) min(23rem, 58dvh) / minmax(0, 1fr) }
}

.verdict {
  --tone: var(--fail);
  padding: 0.6rem 0.85rem;
  border-radius: var(--radius);
  background: color-mix(in srgb, var(--tone) 14%, transparent);
}
.verdict.passed { --tone: var(--pass) }
.verdict h3 { margin: 0; color: var(--tone); font-size: 1.3rem }
.verdict p { margin: 0; font-size: 0.85rem }

.fix { flex: none; height: auto; min-height: 2.25rem; color: var(--pass); white-space: normal }

@media (max-width: 760px), (max-height: 500px) { /* Phone */
  .verdict { padding: 0.25rem 0.6rem }
  .verdict h3 { font-size: 1.05rem; line-height: 1.2 }
  .verdict p, .advice { font-size: 0.8rem; line-height: 1.3 }
}

.report {
  display: flex;
  gap: 0.4rem 1rem;
  align-items: center;
  min-height: 2.75rem;
  padding: 0.25rem 0.4rem 0.25rem 1rem;
  border-radius: 8px;
  font-size: 0.95rem;
  background: #0005;
  transition: background-color 0.4s, box-shadow 0.4s;
}

.report p { flex: 1 }
.report b { color: var(--brass) }
.report.passed { background: #54400f; box-shadow: 0 0 0 1px var(--brass), 0 0 28px #e0b25c77 }
.report.passed b { font: 600 1.15rem var(--font-heading); color: #ffe7ab }

@media (max-width: 52rem) {
  .report { gap: 0.4rem; padding-left: 0.6rem; font-size: 0.82rem; line-height: 1.25 }
  .report.passed b { font-size: 0.95rem }
  .report button { padding-inline: 0.5rem; font-size: 0.78rem }
}

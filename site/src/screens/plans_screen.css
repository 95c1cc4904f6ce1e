.plans { max-width: 56rem; margin-inline: auto }

.plan { display: grid; grid-template-columns: minmax(0, 1fr); gap: 0.625rem }
.plan > header { display: flex; flex-wrap: wrap; justify-content: space-between; align-items: baseline; gap: 0.25rem 1rem }
.plan h2 { margin: 0; font-size: 1.125rem }
.size { color: var(--primary-text) }
.summary { margin: 0 }

.fixes { margin: 0; padding: 0; list-style: none; counter-reset: fix }
.fixes > li { display: flex; flex-wrap: wrap; justify-content: end; align-items: start; gap: 0.375rem; margin: 0; padding-block: 0.5rem; border-top: 1px solid var(--border) }
ol.fixes > li::before { counter-increment: fix; content: counter(fix) "."; min-width: 1.75rem; color: var(--muted-foreground); font-weight: 600 }
.long { content-visibility: auto; contain-intrinsic-height: auto 400rem; margin-inline: -0.25rem; padding-inline: 0.25rem }
.barrier { flex: 1 1 14rem; min-width: 0 }
.barrier small { display: block; color: var(--muted-foreground) }

.outcomes { padding: 0.625rem 0.75rem; border-radius: var(--radius); background: var(--canvas) }
.outcomes :global(.tone-label) { vertical-align: middle }

.fix { display: flex; gap: 1rem }
.details { display: grid; flex: 1; gap: 0.625rem; min-width: 0 }

.score { display: grid; flex: none; align-content: start; width: 4rem; text-align: center }
.score strong { color: var(--primary-text); font-size: 2rem; line-height: 1.15; letter-spacing: -0.03em }
small { color: var(--muted-foreground) }

.heading { display: flex; flex-wrap: wrap; align-items: center; gap: 0.5rem 0.625rem }
.heading h3 { margin: 0; font-size: 1rem }
.heading .title { flex: 1 1 10rem }
.heading .row { --gap: 0.375rem }

.bar { display: flex; height: 0.625rem; overflow: hidden; border-radius: 3px; background: var(--secondary) }
.sure { background: var(--success-mark) }
.pending { background: repeating-linear-gradient(135deg, var(--warning-mark) 0 2px, var(--warning-soft) 2px 4px) }

dl { display: block; margin: 0 }
dt { display: flex; flex-wrap: wrap; align-items: center; gap: 0.5rem; color: var(--foreground); font-weight: 600 }
dd { margin: 0.125rem 0 0; color: var(--muted-foreground) }
dd + dt { margin-top: 0.5rem }

.reason { margin: 0.375rem 0 0 2.2rem }
h2.eyebrow { margin-top: 1rem }

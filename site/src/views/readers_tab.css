.review { --tone: var(--reader); color: var(--tone); background: color-mix(in srgb, var(--tone) 11%, transparent) }
.review:hover { background: color-mix(in srgb, var(--tone) 20%, transparent) }
.review[data-review=approved] { --tone: var(--good) }
.review[data-review=rejected] { --tone: var(--bad) }
small { display: block; margin-top: 0.15rem }
.inherited { min-width: 10rem; max-width: 14rem; white-space: normal }

.coverage { --gauge-rest: var(--warning-mark) }

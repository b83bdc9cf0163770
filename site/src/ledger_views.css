.coverage { border-top: 4px solid var(--primary); --gauge-rest: var(--warning-mark) }

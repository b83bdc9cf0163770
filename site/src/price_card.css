.gauge {
  height: 0.75rem;
  border-radius: 1rem;
  overflow: hidden;
  background: repeating-linear-gradient(-45deg, var(--gauge-rest, var(--success-mark)) 0 2px, transparent 2px 6px);
}
.gauge > div { height: 100%; background: var(--primary) }

@media (prefers-reduced-motion: no-preference) {
  .gauge > div { transition: width 0.8s }
}

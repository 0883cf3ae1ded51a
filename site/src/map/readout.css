.readout {
  position: absolute; top: 0.5rem; right: 0.5rem; display: grid; margin: 0; padding: 0.3rem 0.55rem;
  border-radius: 6px; background: #2b2622dd; color: var(--paper);
  font-size: 0.78rem; line-height: 1.35; text-align: end; pointer-events: none;
}

@media print { .readout { display: none; } }

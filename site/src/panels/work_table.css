/* The margin keeps a job that has just moved from coming to rest under the heading's line. */
.open { min-width: 2rem; padding-inline: 0.25rem; scroll-margin-top: 7rem; }
.treatment { display: inline-flex; align-items: center; gap: 0.35rem; vertical-align: middle; }
.buys-nothing { color: light-dark(#9a3412, #fdba74); font-weight: 600; white-space: nowrap; }
.buys-nothing, .muted { font-size: 0.82rem; }
.muted { white-space: normal; }

@media print {
  .open { min-width: 0; min-height: 0; padding: 0; background: none; font: inherit; }
}

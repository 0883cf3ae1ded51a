.surface { position: absolute; inset: 0; width: 100%; user-select: none; outline-offset: -3px; }
.surface.painting { cursor: crosshair; touch-action: none; }

/* The shapes come and go under the pointer, so only the surface itself takes its events. */
.surface > :global(*) { pointer-events: none; }

/* The frame glides to a new zoom after one of its buttons, but a pinch has to keep up with the fingers. */
:global(.zoomable .zoomable-picture:has(.pinching)) { transition: none; }

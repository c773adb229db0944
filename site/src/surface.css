/* A finger can still scroll the page past the plot, but on the floors it brushes up and down. */
.surface { position: absolute; inset: 0; cursor: crosshair; touch-action: pan-y }
.surface.floors { cursor: ns-resize; touch-action: none }
.surface.weeks { cursor: ew-resize }

.truck-picture { display: block; width: 100%; height: auto }
.cab { fill: var(--cab) }
.window { fill: var(--card) }
.frame { fill: var(--steel) }
.body { fill: var(--card); stroke: var(--steel); stroke-width: 2 }
.bay { fill: var(--muted) }
.cargo { fill: var(--goods) }
.wall { fill: var(--foreground) }

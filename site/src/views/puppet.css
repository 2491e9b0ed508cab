.shadow { fill: #1a0b1c; opacity: 0.4 }
.string { fill: none; stroke: var(--part); stroke-width: 2 }
.felt { fill: #f6dfc0 }
.limb, .hair, .brow, .ring, .lips { fill: none; stroke-linecap: round; stroke-linejoin: round }
.limb { stroke: #e3c59f; stroke-width: 11 }
.shoe { fill: #2a1526 }
.wood { fill: #8a5233 }
.bow { fill: var(--paper); stroke: var(--paper); stroke-width: 4; stroke-linejoin: round }

.fold { fill: var(--breath) }
.fold.under { fill: var(--breath-dark) }

.neck { fill: var(--pitch) }
.ring { stroke: var(--pitch-dark); stroke-width: 2 }
.hair { stroke: var(--pitch); stroke-width: 8 }
.brow { stroke: var(--pitch-dark); stroke-width: 6 }

.cheek { fill: var(--mouth) }
.nose, .lid { fill: #e0b98f }
.eye { fill: #fff }
.pupil { fill: #2a1526 }

.lips { stroke: #e8557b; stroke-width: 6 }
.throat { fill: #47102b }
.tongue { fill: #d4486e }

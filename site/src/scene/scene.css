.scene { position: relative; user-select: none }
svg { display: block; width: 100% }

.foreseen { opacity: 0.6 }
.splat { fill: #e5281a; stroke: #fff; stroke-width: 4; stroke-linecap: round }

.darkness { fill: #0b1030; opacity: 0 }
.darkness.fallen { opacity: 0.68; animation: flicker-out 0.9s }

@keyframes flicker-out { 0% { opacity: 0 } 25% { opacity: 0.55 } 50% { opacity: 0.15 } }

@media (prefers-reduced-motion: reduce) {
  .darkness.fallen { animation: none }
}

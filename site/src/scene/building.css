.star, .moon { fill: #f6efcf }
.star { opacity: 0.55 }
.skyline { fill: #1b2242 }
.earth { fill: #2a2130 }
.masonry { fill: #7d4a45 }
.struts { fill: none; stroke: #7d86ad; stroke-width: 3; stroke-linecap: round }

.neon {
  font: bold 22px var(--font-heading);
  fill: #ff9d8a;
  text-anchor: middle;
  text-shadow: 0 0 10px var(--tomato);
}
.dud { fill: #55405a; text-shadow: none }

.room { fill: #fbeac4 }
.room.alternate { fill: #f6e0b4 }
.duct { stroke: #e9d0a0; stroke-width: 14 }
.door { font: bold 11px var(--font-typed); fill: #8b7048 }
.window { fill: #46538a; stroke: #fffaf0; stroke-width: 2.5 }
.detail { fill: none; stroke: #7d7566; stroke-width: 1.6; stroke-linecap: round }

.lobby { fill: #39426b }
.doors { fill: #232b50; stroke: #7d86ad; stroke-width: 3 }
.lamp { fill: none; stroke: var(--brass); stroke-width: 3 }
.glow { fill: #ffe9a8; opacity: 0.28 }
.glow.green { fill: #9dffc8; opacity: 0.16 }
.plaque { font: bold 13px var(--font-typed); fill: #fff8e6; text-anchor: middle }

.cellar { fill: #0d1417 }
.eyes { stroke: #c8ffdc; stroke-width: 6; stroke-linecap: round; animation: blink 6s infinite }
.eyes.shifty { translate: 0 -4px; stroke: #fff }
.housing { fill: #2a3457; stroke: var(--brass); stroke-width: 6 }
.fan { fill: #8fb4c8; animation: spin 0.5s linear infinite paused }
.fan.spinning { animation-play-state: running }

@keyframes spin { to { rotate: -360deg } }
@keyframes blink { 0%, 4% { scale: 1 1 } 2% { scale: 1 0.1 } }

@media (prefers-reduced-motion: reduce) {
  .eyes, .fan { animation: none }
}

.sun { fill: #ffd84a; stroke: #ffd84a60; stroke-width: 16 }

.rain { pointer-events: none }
.rain rect { fill: #25384f; opacity: 0.18 }
.rain path { stroke: #dcebf7; stroke-width: 1.4; stroke-dasharray: 16 114; opacity: 0.6 }

@media (prefers-reduced-motion: no-preference) {
  .rain path { animation: fall 0.4s linear infinite }
}

@keyframes fall { to { stroke-dashoffset: -130 } }

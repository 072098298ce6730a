.yard { display: block; width: 100%; user-select: none }

.chalk { fill: #ffffff12; stroke: #ffffffd0; stroke-width: 2; stroke-dasharray: 34 2 18 3 }
.shadow { fill: #00000030 }
.pouch { fill: #c79a5b; stroke: #6d4a22; stroke-width: 1.2; vector-effect: non-scaling-stroke }
.crown { fill: #ffd23f; stroke: #a87400; stroke-linejoin: round }
.count { fill: #ffffffe0; font-size: 13px; font-weight: 600; text-anchor: middle }
.long-rope { fill: none; stroke: #ff9ec4; stroke-width: 2; vector-effect: non-scaling-stroke }

@media (prefers-reduced-motion: no-preference) {
  .long-rope { animation: turn 0.45s ease-in-out infinite alternate }
}

@keyframes turn { to { transform: scaleY(-0.55) } }

.legs, .arms, .face, .own-rope { fill: none; stroke-linecap: round; stroke-linejoin: round }
.legs { stroke: #27324a; stroke-width: 4.5 }
.arms { stroke-width: 3.6 }
.face { stroke: #2b1a12; stroke-width: 1.5 }
.crown { fill: #ffd23f; stroke: #a87400; stroke-linejoin: round }
.comic { fill: #fff3b8; stroke: #c2364d; stroke-width: 1.2 }
.shooting .body, .reading .body, .moping .body { translate: 0 7px }

.own-rope { stroke: #ff9ec4; stroke-width: 1.8; transform-origin: 0 -20px }

@media (prefers-reduced-motion: no-preference) {
  .jumping .body, .skipping .body { animation: hop 0.45s ease-out infinite alternate }
  .own-rope { animation: swing 0.45s ease-in-out infinite alternate }
}

@keyframes hop { from, 35% { transform: none } to { transform: translateY(-9px) } }
@keyframes swing { to { transform: scaleY(-0.55) } }

.portrait { flex: none; width: var(--portrait, 2rem); height: var(--portrait, 2rem); border-radius: 50%; background: #d9e6e0 }

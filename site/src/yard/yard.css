.yard { display: block; width: 100%; user-select: none }

.chalk { fill: #ffffff12; stroke: #ffffffd0; stroke-width: 2; stroke-dasharray: 34 2 18 3 }
.grand { stroke: var(--gold); stroke-width: 4; stroke-dasharray: 90 5 50 7 }
.pupil { cursor: pointer }
.pupil:hover .shadow { fill: var(--gold) }
.reach { fill: transparent }
.long-rope, .toss, .bubble { pointer-events: none }
.shadow { fill: #00000030 }
.pouch { fill: #c79a5b; stroke: #6d4a22; stroke-width: 1.2; vector-effect: non-scaling-stroke }
.count { fill: #ffffffe0; font-size: 13px; font-weight: 600; text-anchor: middle }
.long-rope { fill: none; stroke: #ff9ec4; stroke-width: 2; vector-effect: non-scaling-stroke }

.gift { fill: #ff7a6b; stroke: white; stroke-width: 1.5 }
.coin { fill: var(--gold); stroke: #a87400 }
.coin-text { fill: #6b4a00; font-size: 14px; font-weight: 700; text-anchor: middle }
.words { fill: #ffe9a0; stroke: #2c3539; stroke-width: 4; paint-order: stroke; font-size: 17px; font-weight: 800; text-anchor: middle }
.glum .words { fill: #cfe2f5; font-size: 14px; font-weight: 700 }
.bubble.large { scale: 2.4 }
.toss { opacity: 0 }

/* Each scene lasts for --beat. The children run to their places, and then the marbles fly. */
@media (prefers-reduced-motion: no-preference) {
  .pupil { transition: translate calc(var(--beat) * 0.35) ease-in-out }
  .toss { animation: toss calc(var(--beat) * 0.4) calc(var(--beat) * 0.4) linear }
  .bubble { animation: pop calc(var(--beat) * 0.12) calc(var(--beat) * 0.4) ease-out backwards }
  .long-rope { animation: turn 0.45s ease-in-out infinite alternate }
}

@keyframes pop { from { opacity: 0; transform: scale(0.3) } }
@keyframes toss {
  from { opacity: 1 }
  30% { transform: translate(calc(var(--reach) * 0.3), -24px) }
  70% { transform: translate(calc(var(--reach) * 0.7), -24px) }
  to { opacity: 1; transform: translate(var(--reach), 0) }
}
@keyframes turn { to { transform: scaleY(-0.55) } }

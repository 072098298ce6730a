.autumn { --sky: #fbe3b9; --town: #ecc99c; --leaves: #e2822f; --litter: #d98a3a; --roof: #55464a }
.winter { --sky: #d5e2ee; --town: #b9c9da; --leaves: #ffffffa0; --litter: #e8f0f7; --roof: #fafcff }
.spring { --sky: #c3e7f5; --town: #a6d2dc; --leaves: #79bd5c; --litter: #f5c3d6; --roof: #55464a }

.sky, .town, .leaves, .litter, .roof { transition: fill 1s }
.sky { fill: var(--sky) }
.town { fill: var(--town) }
.leaves { fill: var(--leaves) }
.litter { fill: var(--litter); opacity: 0.55 }
.roof { fill: var(--roof) }
.cloud { fill: white; opacity: 0.8 }
.trunk { fill: none; stroke: #6b4a32; stroke-width: 8; stroke-linecap: round }

.brick { fill: #b9583f }
.tower { fill: #a84b35 }
.trim { fill: #fff6e2 }
.hands { fill: none; stroke: #3a2a22; stroke-width: 2.5; stroke-linecap: round }
.door { fill: #28504a; stroke: #fff6e2; stroke-width: 2.5 }
.pane { fill: #8fb9c9; stroke: #fff6e2; stroke-width: 2.5 }

.shop-wall { fill: #3c7268 }
.sign { fill: #1f3d39; stroke: #e9bf63; stroke-width: 1.5 }
.sign-text { fill: #f7d98d; font: 700 19px var(--font-heading); text-anchor: middle }
.shop-window { fill: #ffe9b0; stroke: #fff6e2; stroke-width: 3 }
.shop-jar { fill: #ffffff90; stroke: #b99b5c }
.awning { fill: #cf3f36 }
.awning.pale { fill: #fff6e8 }

.pavement { fill: #cfc4b0 }
.asphalt { fill: #5d6873 }
.railings { stroke: #2c3539; stroke-width: 2 }
.railings.bars { stroke-width: 30; stroke-dasharray: 2 10 }

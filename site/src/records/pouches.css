svg { display: block; width: 100% }
text { fill: var(--ink); font-size: 11px; font-weight: 700 }
.top-five { fill: #fdeec2 }
.bar { cursor: pointer }
.reach { fill: transparent }
.bar:hover .reach { fill: #00000012 }
.floor { fill: var(--faint) }

.legend { display: flex; justify-content: center; flex-wrap: wrap; gap: 0.1rem 0.9rem; margin: 0.4rem 0 0.8rem; font-size: 0.8rem }
i { display: inline-block; width: 0.7rem; height: 0.7rem; margin-right: 0.3rem; border-radius: 3px }
.travelers { margin: 0.3rem 0 0; padding: 0; list-style: none; line-height: 1.8 }

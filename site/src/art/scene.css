.scene { display: block; width: 100%; height: auto }
.trail { stroke: #9c2f28; stroke-width: 2.2; stroke-dasharray: 5 7 }
.bowl { offset-distance: 100%; offset-rotate: 0deg }

@media (prefers-reduced-motion: no-preference) {
  .rolling .bowl { animation: roll 4s cubic-bezier(0.3, 0.3, 0.4, 1) 0.4s backwards }
}

@keyframes roll { from { offset-distance: 0% } }

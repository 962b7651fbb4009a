.eye { fill: #33201a }
.line { fill: none; stroke: #33201a; stroke-width: 2.6; stroke-linecap: round }
.mouth { fill: #7a1f2b }
.cheek { fill: #ef6f7c; opacity: 0; transition: opacity 0.3s }
.happy .cheek { opacity: 0.5 }

@media (prefers-reduced-motion: no-preference) {
  .happy .head { animation: hop 0.6s ease-out }
}

@keyframes hop {
  30% { translate: 0 -9px; rotate: -8deg }
  65% { rotate: 6deg }
}

.spotlight { fill: #ffffff26; stroke: white; stroke-width: 5 }
.ring { fill: none; stroke: var(--lamplight); stroke-width: 7; stroke-dasharray: 14 9 }

.spotlight { fill: #ffffff26; stroke: white; stroke-width: 5 }

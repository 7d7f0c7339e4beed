.tiles { transition: opacity .8s }
.dimmed { opacity: .68 }

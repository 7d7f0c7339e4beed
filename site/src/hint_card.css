.hint { --gap: .75rem; padding: .75rem 1rem 1rem }
h3 { margin: 0; font-size: 1.15rem }

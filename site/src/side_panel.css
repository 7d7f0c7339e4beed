.panel { display: grid; align-content: start; gap: 1rem; padding-top: 2.5rem }

@media (max-width: 52rem) {
  .panel { gap: .75rem; padding-top: 0 }
}

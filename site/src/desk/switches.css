nav { display: flex; justify-content: end; gap: 0.25rem }
button[aria-pressed="true"]:not(:hover) { background: none }

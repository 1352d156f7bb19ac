nav { display: flex; justify-content: end; gap: 0.25rem }

/* In a contrast theme its icon has the color of highlighted text, and needs the highlight. */
@media not (forced-colors: active) {
  button[aria-pressed="true"]:not(:hover) { background: none }
}

/* These are the offices' place in the scene's viewBox. */
.rooms {
  position: absolute;
  left: calc(100% * 130 / 730);
  top: calc(100% * 85 / 810);
  width: calc(100% * 500 / 730);
  height: calc(100% * 400 / 810);
  display: grid;
  grid-template: repeat(4, 1fr) / repeat(5, 1fr);
}

button {
  min-height: 0;
  border-radius: 8%;
  background: none;
  opacity: 1;
  touch-action: manipulation;
}
button[aria-disabled="true"] { cursor: default }
button[aria-pressed="true"] { box-shadow: 0 0 0 2px var(--ink) }
button:focus-visible { outline: 3px dashed #1557d6; outline-offset: -7px }

button.warm { box-shadow: inset 0 0 14px 4px #ff6a1f, 0 0 12px 2px #ff6a1f }
button.drafted {
  z-index: 1;
  box-shadow: 0 0 0 3px #fff, 0 0 0 6px var(--ink), 0 6px 18px 6px #0007;
}
button.refused { background: #e5281a38; box-shadow: 0 0 0 3px #fff, 0 0 0 6px #e5281a }

/* The building keeps its colors in a contrast theme, so the marks on it keep theirs. A glow is too
   faint there, so the warm room is taped off as well. */
@media (forced-colors: active) {
  button { forced-color-adjust: none; border-color: transparent }
  button[aria-pressed="true"]:not(.drafted) { box-shadow: 0 0 0 2px #000, inset 0 0 0 2px #fff }
  button.warm {
    border-image: repeating-linear-gradient(45deg, #000 0 7px, #ffcb2e 7px 14px) 7 / 7px / 2px;
  }
}

/* The cover is an empty part of the dialog, which lies exactly over "Skip the lap". */
.skip { anchor-name: --skip }
.skip-cover {
  position: fixed;
  position-anchor: --skip;
  inset: anchor(top) anchor(right) anchor(bottom) anchor(left);
}

/* The dialog fades in where it stands. While it slid, it would take the cover along and clip it. */
.guarded { animation-name: appear }
@keyframes appear { from { opacity: 0.4 } }

.contents { display: grid; gap: 1rem }

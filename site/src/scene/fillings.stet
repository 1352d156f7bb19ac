// Pictures of the fillings, and of stacks of them.
import ../rules/sandwich { Filling, Stack, describe }

// How far apart the layers of a stack are drawn.
pub const layer_gap = 11.0

// A slice is about 60 wide and 26 high, round the origin.
pub view Slice(filling: Filling) {
  <g class="slice">
    match filling {
      :tomato => {
        <path d="M-26-2v5a26 9 0 0 0 52 0v-5" fill="#c62f22"/>
        <ellipse cy="-2" rx="26" ry="9" class="tomato"/>
        <ellipse cy="-2" rx="13" ry="3.8" class="pulp"/>
      }
      :cheese => {
        <path d="M-30-3v5L14 13 29-5v-5" fill="#e79c14"/>
        <path d="M-30-3 14 8 29-10Z" class="cheese"/>
        <path d="M-9-2.5h3M9 2h3M12-5h4" class="holes"/>
      }
      :pickle => {
        <path d="M-27-2v5q1 4 7 4q3 4 10 3q5 3 10 1q5 2 10-1q7 1 10-3q6 0 7-4v-5" fill="#37822e"/>
        <path
          d="M-27-2q1 4 7 4q3 4 10 3q5 3 10 1q5 2 10-1q7 1 10-3q6 0 7-4q-1-4-7-4q-3-4-10-3q-5-3-10-1q-5-2-10 1q-7-1-10 3q-6 0-7 4"
          class="pickle"
        />
        <path d="M-14-2h4M-2-5h4M-2 1h4M10-2h4" class="seeds"/>
      }
      :toast => {
        <path d="M-30 4v4q0 4 5 4h50q5 0 5-4v-4" fill="#c98a4b"/>
        <path
          d="M-30 4-23-5Q-30-12-10-11Q0-9 10-11Q30-12 23-5L30 4q0 2-5 2h-50q-5 0-5-2"
          class="toast"
        />
        <path d="M-14 1-9-5M-2 1 3-5M10 1 14-4" class="scorch"/>
      }
    }
  </g>
}

pub view StackPicture(stack: Stack, gap: F64 = 13.0, ...svg) {
  height = gap * F64(stack.size - 1) + 30.0
  <svg viewBox="-33 {15.0 - height} 66 {height}" role="img" aria-label={describe(stack)} ...>
    for level, filling in stack key level {
      <g transform="translate(0 {-gap * F64(level)})"><Slice filling={filling}/></g>
    }
  </svg>
}

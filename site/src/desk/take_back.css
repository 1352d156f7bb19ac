button { width: 100%; justify-content: start; background: var(--panel-edge) }

/* The bell is a brass plate. It's still readable when it can't be rung, since it has the count. */
.bell {
  width: 100%;
  border: 1px solid #8a6420;
  background: linear-gradient(#f0c877, var(--brass));
  color: var(--ink);
  font-weight: 600;
}
.bell:hover { filter: brightness(1.08) }
.bell:disabled { border-color: var(--panel-edge); background: var(--panel); color: var(--dim); opacity: 1; filter: none }
.bell small { margin-inline-start: auto; font: bold 0.8rem var(--font-typed); color: inherit }

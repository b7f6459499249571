.faults { display: grid; gap: 1px; margin: 0; padding: 0; list-style: none }

li { display: flex; flex-wrap: wrap; align-items: center; gap: 0 8px }
b { font-weight: 500 }
small { flex-basis: 100%; color: var(--muted-foreground) }
.brief:has(.fault + .fault) small { display: none }
i { width: 16px; height: 7px; border-radius: 4px; background: var(--fault) }

.clean { color: #7fdca4 }
.fault b { color: color-mix(in srgb, var(--fault) 60%, white) }

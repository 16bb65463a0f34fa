.buttons { display: flex; flex-wrap: wrap; gap: 0.5rem }
.buttons > * { flex: 1 1 40% }
.segmented button { flex: 1 }
section { display: grid; gap: 0.7rem }

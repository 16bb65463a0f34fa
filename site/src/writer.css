p { margin: 0; font-size: 0.9rem; overflow-wrap: anywhere }
[role="alert"] { color: var(--extra) }
#chords-help { color: var(--faded) }
b { color: var(--paper); white-space: nowrap }

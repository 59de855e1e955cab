p { margin: 0 0 10px; overflow-wrap: anywhere }
.address { padding: 10px; border: 1px solid var(--paper-edge); border-radius: 10px; background: white; font-family: monospace; user-select: all }

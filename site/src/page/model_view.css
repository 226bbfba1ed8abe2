.stand { position: relative; display: grid; grid-template: minmax(0, 1fr) auto / minmax(0, 1fr); margin: 0; background: radial-gradient(#54426e, var(--night) 80%) }
.stand canvas { width: 100%; height: 100% }
.stand canvas:focus-visible { outline: 2px solid var(--lantern); outline-offset: -0.5rem }
.scrubber { display: flex; align-items: center; gap: 0.75rem; padding: 0 15% 0.75rem; color: var(--paper); font-size: 0.8125rem }
.scrubber input { flex: 1; min-width: 0; accent-color: var(--lantern) }

.comparison { display: grid; grid-template-columns: 1fr 1fr; gap: 0.5rem }
.comparison figure { min-width: 0; margin: 0 }
.comparison canvas { display: block; width: 100%; height: auto; border-radius: 0.4rem }
.comparison figcaption { margin-top: 0.3rem; font-size: 0.75rem; text-align: center }

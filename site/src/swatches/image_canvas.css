canvas { display: block; width: 100%; border-radius: 4px; image-rendering: pixelated; }

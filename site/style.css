@import "stet/look";

@palette { color: #ffc52e; gray: warm }

:root {
  --font-heading: Rockwell, "Roboto Slab", "Bitter", Georgia, serif;
  --radius: 10px;
  --peat: #1d1913;
  --panel: #2c261d;
  --raised: #3b3327;
  --cream: #f8efd9;
  --faded: #c0b39a;
  --yellow: #ffc52e;
  --green: #a9dd6e;
  --red: #ff9478;
}

body { background: var(--peat); color: var(--cream) }
h1, h2, h3, p, dl, dd, ol, ul, figure { margin: 0 }

@media (prefers-reduced-motion: reduce) {
  *, ::before, ::after { animation: none !important; transition: none !important }
}

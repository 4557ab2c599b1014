.payback h2, .effect { margin: 0 }
.picker { display: grid; grid-template-columns: 10rem 1fr; align-items: end; gap: 1rem }
.picker > input { width: 100%; margin-bottom: .5rem }

.settings { display: grid; grid-template-columns: 11fr 8fr 11fr; align-items: end; gap: 0.5rem; }
label { min-width: 0; font-size: 0.87rem; white-space: nowrap; }
input { width: 100%; min-width: 0; }

.settings { display: grid; grid-template-columns: 6fr 5fr 6fr; align-items: end; gap: 0.5rem; }
label { min-width: 0; font-size: 0.92rem; }
input { width: 100%; min-width: 0; }

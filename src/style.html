<style>
body { font: 16px/1.5 system-ui, sans-serif; color: #2b2724; max-width: 70rem; margin: 2rem auto; padding: 0 1rem; }
h2 { margin-top: 2.5rem; }
section { break-inside: avoid; }
.table { overflow-x: auto; }
table { border-collapse: collapse; font-variant-numeric: tabular-nums; }
th, td { padding: 0.25rem 0.75rem; text-align: right; border-bottom: 1px solid #ddd6c4; }
th:first-child, td:first-child { text-align: left; padding-left: 0; }
.maps { display: grid; grid-template-columns: repeat(auto-fill, minmax(18rem, 1fr)); gap: 1rem; }
figure { margin: 0; }
figure svg { display: block; width: 100%; }
figcaption { color: #6b645a; }
.legend { display: flex; flex-wrap: wrap; gap: 0.25rem 1rem; list-style: none; padding: 0; }
.legend svg { width: 0.9em; height: 0.9em; margin-right: 0.35em; border: 1px solid #b8b0a0; vertical-align: -0.1em; }
</style>

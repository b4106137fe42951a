<!doctype html>
<html lang="en"><meta charset="utf-8"><meta name="viewport" content="width=device-width">
<title>Church forest renewal</title>
<style>
body { font: 16px/1.5 system-ui, sans-serif; color: #2b2724; max-width: 70rem; margin: 2rem auto; padding: 0 1rem; }
h2 { margin-top: 2.5rem; }
section { break-inside: avoid; }
.table { overflow-x: auto; }
table { border-collapse: collapse; font-variant-numeric: tabular-nums; }
th, td { padding: 0.25rem 0.75rem; text-align: right; border-bottom: 1px solid #ddd6c4; }
th:first-child, td:first-child { text-align: left; padding-left: 0; }
.maps { display: grid; grid-template-columns: repeat(auto-fill, minmax(18rem, 1fr)); gap: 1rem; }
figure { margin: 0; }
figure svg { display: block; width: 100%; }
figcaption { color: #6b645a; }
.legend { display: flex; flex-wrap: wrap; gap: 0.25rem 1rem; list-style: none; padding: 0; }
.legend svg { width: 0.9em; height: 0.9em; margin-right: 0.35em; border: 1px solid #b8b0a0; vertical-align: -0.1em; }
</style>

<h1>Church forest renewal</h1>
<p>The survey has 1 old tree, with 0.00 ha of canopy.
These are the averages of 1 run of each plan at year 100, with the best plan first.</p>
<div class='table'><table><tr><th>Plan</th><th>Old trees replaced</th><th>Worst to best</th><th>Canopy ha</th><th>Planted</th><th>Workdays</th></tr><tr><td>no-action</td><td>0%</td><td>0% to 0%</td><td>0.00</td><td>0</td><td>0</td></tr><tr><td>wall</td><td>0%</td><td>0% to 0%</td><td>0.00</td><td>0</td><td>45</td></tr></table></div>
<h2>Successors: trees that have grown into adults since the survey</h2>
<div class='table'><table><tr><th>Species</th><th>Old trees</th><th>no-action</th><th>wall</th></tr><tr><td>Tid</td><td>1</td><td>0.0</td><td>0.0</td></tr></table></div>
<h2>The forest today</h2>
<div class="maps"><figure><svg viewBox="-2 -2 24 19" role="img" aria-label="The survey">
<g shape-rendering="crispEdges"><rect x='0' y='0' width='5' height='5' fill='#f4eed6'/><rect x='5' y='0' width='10' height='5' fill='#dfe3c3'/><rect x='15' y='0' width='5' height='5' fill='#f4eed6'/><rect x='0' y='5' width='5' height='5' fill='#ffffff'/><rect x='5' y='5' width='5' height='5' fill='#2f6fc0'/><rect x='10' y='5' width='5' height='5' fill='#dfe3c3'/><rect x='15' y='5' width='5' height='5' fill='#f4eed6'/><rect x='0' y='10' width='5' height='5' fill='#f4eed6'/><rect x='5' y='10' width='5' height='5' fill='#dfe3c3'/><rect x='10' y='10' width='5' height='5' fill='#a8322d'/><rect x='15' y='10' width='5' height='5' fill='#f4eed6'/></g>
<g opacity="0.9" stroke="#ffffff" stroke-width="0.25"><circle cx="13.1" cy="1.5" r="4.0" fill="#b07a2e"><title>Tid, 8 m</title></circle></g>
<g opacity="0.75" shape-rendering="crispEdges" pointer-events="none"><rect x='0' y='5' width='5' height='5' fill='#ffffff'/><rect x='5' y='5' width='5' height='5' fill='#2f6fc0'/><rect x='10' y='10' width='5' height='5' fill='#a8322d'/></g>
<g stroke="#2b2724" stroke-width="1.5" stroke-linecap="square"></g>
</svg><figcaption>The survey</figcaption></figure></div>
<ul class='legend'><li><svg viewBox='0 0 1 1'><rect width='1' height='1' fill='#b07a2e'/></svg>old tree</li><li><svg viewBox='0 0 1 1'><rect width='1' height='1' fill='#1f6b45'/></svg>successor</li><li><svg viewBox='0 0 1 1'><rect width='1' height='1' fill='#8fd16a'/></svg>sapling</li><li><svg viewBox='0 0 1 1'><rect width='1' height='1' fill='#2b2724'/></svg>wall</li><li><svg viewBox='0 0 1 1'><rect width='1' height='1' fill='#dfe3c3'/></svg>forest</li><li><svg viewBox='0 0 1 1'><rect width='1' height='1' fill='#f4eed6'/></svg>pasture</li><li><svg viewBox='0 0 1 1'><rect width='1' height='1' fill='#e8d9bd'/></svg>field</li><li><svg viewBox='0 0 1 1'><rect width='1' height='1' fill='#a8322d'/></svg>church</li><li><svg viewBox='0 0 1 1'><rect width='1' height='1' fill='#ffffff'/></svg>path</li><li><svg viewBox='0 0 1 1'><rect width='1' height='1' fill='#2f6fc0'/></svg>entrance</li><li><svg viewBox='0 0 1 1'><rect width='1' height='1' fill='#9b93b3'/></svg>grave</li><li><svg viewBox='0 0 1 1'><rect width='1' height='1' fill='#f3c9a8'/></svg>gathering</li></ul>
<section><h2>Plan: no-action</h2>
<p>It replaces 0% of the old trees. The maps show run 1, a typical one.</p>
<p><b>Species with no successors, and in how many runs:</b> Tid (1 of 1)</p>
<div class="maps"><figure><svg viewBox="-2 -2 24 19" role="img" aria-label="Year 25">
<g shape-rendering="crispEdges"><rect x='0' y='0' width='5' height='5' fill='#f4eed6'/><rect x='5' y='0' width='10' height='5' fill='#dfe3c3'/><rect x='15' y='0' width='5' height='5' fill='#f4eed6'/><rect x='0' y='5' width='5' height='5' fill='#ffffff'/><rect x='5' y='5' width='5' height='5' fill='#2f6fc0'/><rect x='10' y='5' width='5' height='5' fill='#dfe3c3'/><rect x='15' y='5' width='5' height='5' fill='#f4eed6'/><rect x='0' y='10' width='5' height='5' fill='#f4eed6'/><rect x='5' y='10' width='5' height='5' fill='#dfe3c3'/><rect x='10' y='10' width='5' height='5' fill='#a8322d'/><rect x='15' y='10' width='5' height='5' fill='#f4eed6'/></g>
<g opacity="0.9" stroke="#ffffff" stroke-width="0.25"></g>
<g opacity="0.75" shape-rendering="crispEdges" pointer-events="none"><rect x='0' y='5' width='5' height='5' fill='#ffffff'/><rect x='5' y='5' width='5' height='5' fill='#2f6fc0'/><rect x='10' y='10' width='5' height='5' fill='#a8322d'/></g>
<g stroke="#2b2724" stroke-width="1.5" stroke-linecap="square"></g>
</svg><figcaption>Year 25</figcaption></figure><figure><svg viewBox="-2 -2 24 19" role="img" aria-label="Year 50">
<g shape-rendering="crispEdges"><rect x='0' y='0' width='5' height='5' fill='#f4eed6'/><rect x='5' y='0' width='10' height='5' fill='#dfe3c3'/><rect x='15' y='0' width='5' height='5' fill='#f4eed6'/><rect x='0' y='5' width='5' height='5' fill='#ffffff'/><rect x='5' y='5' width='5' height='5' fill='#2f6fc0'/><rect x='10' y='5' width='5' height='5' fill='#dfe3c3'/><rect x='15' y='5' width='5' height='5' fill='#f4eed6'/><rect x='0' y='10' width='5' height='5' fill='#f4eed6'/><rect x='5' y='10' width='5' height='5' fill='#dfe3c3'/><rect x='10' y='10' width='5' height='5' fill='#a8322d'/><rect x='15' y='10' width='5' height='5' fill='#f4eed6'/></g>
<g opacity="0.9" stroke="#ffffff" stroke-width="0.25"></g>
<g opacity="0.75" shape-rendering="crispEdges" pointer-events="none"><rect x='0' y='5' width='5' height='5' fill='#ffffff'/><rect x='5' y='5' width='5' height='5' fill='#2f6fc0'/><rect x='10' y='10' width='5' height='5' fill='#a8322d'/></g>
<g stroke="#2b2724" stroke-width="1.5" stroke-linecap="square"></g>
</svg><figcaption>Year 50</figcaption></figure><figure><svg viewBox="-2 -2 24 19" role="img" aria-label="Year 100">
<g shape-rendering="crispEdges"><rect x='0' y='0' width='5' height='5' fill='#f4eed6'/><rect x='5' y='0' width='10' height='5' fill='#dfe3c3'/><rect x='15' y='0' width='5' height='5' fill='#f4eed6'/><rect x='0' y='5' width='5' height='5' fill='#ffffff'/><rect x='5' y='5' width='5' height='5' fill='#2f6fc0'/><rect x='10' y='5' width='5' height='5' fill='#dfe3c3'/><rect x='15' y='5' width='5' height='5' fill='#f4eed6'/><rect x='0' y='10' width='5' height='5' fill='#f4eed6'/><rect x='5' y='10' width='5' height='5' fill='#dfe3c3'/><rect x='10' y='10' width='5' height='5' fill='#a8322d'/><rect x='15' y='10' width='5' height='5' fill='#f4eed6'/></g>
<g opacity="0.9" stroke="#ffffff" stroke-width="0.25"></g>
<g opacity="0.75" shape-rendering="crispEdges" pointer-events="none"><rect x='0' y='5' width='5' height='5' fill='#ffffff'/><rect x='5' y='5' width='5' height='5' fill='#2f6fc0'/><rect x='10' y='10' width='5' height='5' fill='#a8322d'/></g>
<g stroke="#2b2724" stroke-width="1.5" stroke-linecap="square"></g>
</svg><figcaption>Year 100</figcaption></figure></div></section><section><h2>Plan: wall</h2>
<p>It replaces 0% of the old trees. Its wall is 45 m long. The maps show run 1, a typical one.</p>
<p><b>Species with no successors, and in how many runs:</b> Tid (1 of 1)</p>
<div class="maps"><figure><svg viewBox="-2 -2 24 19" role="img" aria-label="Year 25">
<g shape-rendering="crispEdges"><rect x='0' y='0' width='5' height='5' fill='#f4eed6'/><rect x='5' y='0' width='10' height='5' fill='#dfe3c3'/><rect x='15' y='0' width='5' height='5' fill='#f4eed6'/><rect x='0' y='5' width='5' height='5' fill='#ffffff'/><rect x='5' y='5' width='5' height='5' fill='#2f6fc0'/><rect x='10' y='5' width='5' height='5' fill='#dfe3c3'/><rect x='15' y='5' width='5' height='5' fill='#f4eed6'/><rect x='0' y='10' width='5' height='5' fill='#f4eed6'/><rect x='5' y='10' width='5' height='5' fill='#dfe3c3'/><rect x='10' y='10' width='5' height='5' fill='#a8322d'/><rect x='15' y='10' width='5' height='5' fill='#f4eed6'/></g>
<g opacity="0.9" stroke="#ffffff" stroke-width="0.25"></g>
<g opacity="0.75" shape-rendering="crispEdges" pointer-events="none"><rect x='0' y='5' width='5' height='5' fill='#ffffff'/><rect x='5' y='5' width='5' height='5' fill='#2f6fc0'/><rect x='10' y='10' width='5' height='5' fill='#a8322d'/></g>
<g stroke="#2b2724" stroke-width="1.5" stroke-linecap="square"><line x1='5' y1='0' x2='10' y2='0'/><line x1='5' y1='0' x2='5' y2='5'/><line x1='10' y1='0' x2='15' y2='0'/><line x1='15' y1='0' x2='15' y2='5'/><line x1='15' y1='5' x2='15' y2='10'/><line x1='10' y1='10' x2='15' y2='10'/><line x1='10' y1='10' x2='10' y2='15'/><line x1='5' y1='15' x2='10' y2='15'/><line x1='5' y1='10' x2='5' y2='15'/></g>
</svg><figcaption>Year 25</figcaption></figure><figure><svg viewBox="-2 -2 24 19" role="img" aria-label="Year 50">
<g shape-rendering="crispEdges"><rect x='0' y='0' width='5' height='5' fill='#f4eed6'/><rect x='5' y='0' width='10' height='5' fill='#dfe3c3'/><rect x='15' y='0' width='5' height='5' fill='#f4eed6'/><rect x='0' y='5' width='5' height='5' fill='#ffffff'/><rect x='5' y='5' width='5' height='5' fill='#2f6fc0'/><rect x='10' y='5' width='5' height='5' fill='#dfe3c3'/><rect x='15' y='5' width='5' height='5' fill='#f4eed6'/><rect x='0' y='10' width='5' height='5' fill='#f4eed6'/><rect x='5' y='10' width='5' height='5' fill='#dfe3c3'/><rect x='10' y='10' width='5' height='5' fill='#a8322d'/><rect x='15' y='10' width='5' height='5' fill='#f4eed6'/></g>
<g opacity="0.9" stroke="#ffffff" stroke-width="0.25"></g>
<g opacity="0.75" shape-rendering="crispEdges" pointer-events="none"><rect x='0' y='5' width='5' height='5' fill='#ffffff'/><rect x='5' y='5' width='5' height='5' fill='#2f6fc0'/><rect x='10' y='10' width='5' height='5' fill='#a8322d'/></g>
<g stroke="#2b2724" stroke-width="1.5" stroke-linecap="square"><line x1='5' y1='0' x2='10' y2='0'/><line x1='5' y1='0' x2='5' y2='5'/><line x1='10' y1='0' x2='15' y2='0'/><line x1='15' y1='0' x2='15' y2='5'/><line x1='15' y1='5' x2='15' y2='10'/><line x1='10' y1='10' x2='15' y2='10'/><line x1='10' y1='10' x2='10' y2='15'/><line x1='5' y1='15' x2='10' y2='15'/><line x1='5' y1='10' x2='5' y2='15'/></g>
</svg><figcaption>Year 50</figcaption></figure><figure><svg viewBox="-2 -2 24 19" role="img" aria-label="Year 100">
<g shape-rendering="crispEdges"><rect x='0' y='0' width='5' height='5' fill='#f4eed6'/><rect x='5' y='0' width='10' height='5' fill='#dfe3c3'/><rect x='15' y='0' width='5' height='5' fill='#f4eed6'/><rect x='0' y='5' width='5' height='5' fill='#ffffff'/><rect x='5' y='5' width='5' height='5' fill='#2f6fc0'/><rect x='10' y='5' width='5' height='5' fill='#dfe3c3'/><rect x='15' y='5' width='5' height='5' fill='#f4eed6'/><rect x='0' y='10' width='5' height='5' fill='#f4eed6'/><rect x='5' y='10' width='5' height='5' fill='#dfe3c3'/><rect x='10' y='10' width='5' height='5' fill='#a8322d'/><rect x='15' y='10' width='5' height='5' fill='#f4eed6'/></g>
<g opacity="0.9" stroke="#ffffff" stroke-width="0.25"></g>
<g opacity="0.75" shape-rendering="crispEdges" pointer-events="none"><rect x='0' y='5' width='5' height='5' fill='#ffffff'/><rect x='5' y='5' width='5' height='5' fill='#2f6fc0'/><rect x='10' y='10' width='5' height='5' fill='#a8322d'/></g>
<g stroke="#2b2724" stroke-width="1.5" stroke-linecap="square"><line x1='5' y1='0' x2='10' y2='0'/><line x1='5' y1='0' x2='5' y2='5'/><line x1='10' y1='0' x2='15' y2='0'/><line x1='15' y1='0' x2='15' y2='5'/><line x1='15' y1='5' x2='15' y2='10'/><line x1='10' y1='10' x2='15' y2='10'/><line x1='10' y1='10' x2='10' y2='15'/><line x1='5' y1='15' x2='10' y2='15'/><line x1='5' y1='10' x2='5' y2='15'/></g>
</svg><figcaption>Year 100</figcaption></figure></div></section>
</html>

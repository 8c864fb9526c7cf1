<svg xmlns="http://www.w3.org/2000/svg" width="1077" height="925" viewBox="0 0 1077 925">
<title>Fish size groups over time: North</title>
<style>
svg { font: 12px "Helvetica Neue", Helvetica, Arial, sans-serif; color: #27323a }
text { fill: currentColor }
.paper { fill: #fdfcf8 }
.heading { font-size: 22px; font-weight: bold }
.strong { font-weight: bold }
.quiet { font-size: 11px; fill: #66727a }
.middle { text-anchor: middle }
.end { text-anchor: end }
.grid { stroke: #ebe8de }
.axis { stroke: #98a2a8 }
.measured { fill: #b4bfc6 }
.escaped { fill: url(#hatching); stroke: #8a7a55; stroke-width: .4 }
.hatch { stroke: #8a7a55 }
.count { font-size: 8px; text-anchor: end; fill: #66727a }
.market { stroke: #27323a; stroke-width: 1.25 }
.count, .halo { paint-order: stroke; stroke: #fdfcf8; stroke-width: 2.5; stroke-linejoin: round }
.halo { stroke-width: 4 }
.band { fill: currentColor; opacity: .09 }
.bell { fill: none; stroke: currentColor; stroke-width: 1.4; stroke-linejoin: round }
.growth { fill: none; stroke: currentColor; stroke-width: 2; stroke-linejoin: round }
.mean { fill: currentColor; stroke: currentColor; stroke-width: 1.5 }
.unsure { fill: #fdfcf8 }
.forecast { stroke: currentColor; stroke-width: 2; stroke-dasharray: 6 5 }
.reached { fill: currentColor; stroke: #fdfcf8 }
.due { fill: #fdfcf8; stroke: currentColor; stroke-width: 2 }
.badge { fill: currentColor }
.badge-name { fill: #fff; font-size: 11px; font-weight: bold; text-anchor: middle }
.color0 { color: #c2491d }
.color1 { color: #0b6fb0 }
.color2 { color: #12855f }
.color3 { color: #9446a6 }
.color4 { color: #a87400 }
.color5 { color: #c73570 }
.color6 { color: #4a4fc4 }
.color7 { color: #5f7a12 }
</style>
<style>
.forecast { fill: none }
.no-growth { fill: #5b87ad; opacity: .11 }
</style>
<pattern id="hatching" width="3" height="3" patternUnits="userSpaceOnUse" patternTransform="rotate(45)">
<line class="hatch" y2="3"/></pattern>
<rect class="paper" width="100%" height="100%"/>
<rect class='no-growth' x='263.47' y='150' width='154.2667' height='580'/><text class='heading' x='56' y='34' dy='.35em'>Fish size groups over time: North</text>
<text class='' x='56' y='58' dy='.35em'>100 fish measured in 2 samples, starting on 31 Aug 2026</text>
<rect class='measured' x='56' y='75.5' width='30.8285' height='9'/><text class='quiet' x='92.83' y='80' dy='.35em'>20 fish measured, in 1 cm bars</text>
<line class='growth' x1='276.83' y1='80' x2='298.83' y2='80'/>
<circle class='mean' cx='287.83' cy='80' r='3.5'/><text class='quiet' x='304.83' y='80' dy='.35em'>group&#39;s mean, shaded ± 1 SD</text>
<rect class='escaped' x='468.83' y='76' width='22' height='8'/><text class='quiet' x='496.83' y='80' dy='.35em'>slipped through the mesh (estimate)</text>
<circle class='mean unsure' cx='696.83' cy='80' r='3.5'/><text class='quiet' x='706.83' y='80' dy='.35em'>most of the group slipped through</text>
<rect class='no-growth' x='906.83' y='74' width='22' height='12'/><text class='quiet' x='934.83' y='80' dy='.35em'>months with no growth</text>
<text class='strong end' x='48' y='132' dy='.35em'>cm</text>
<line class='grid' x1='56' y1='730' x2='599.73' y2='730'/>
<text class='end' x='48' y='730' dy='.35em'>28</text>
<line class='grid' x1='56' y1='647.14' x2='599.73' y2='647.14'/>
<text class='end' x='48' y='647.14' dy='.35em'>30</text>
<line class='grid' x1='56' y1='564.29' x2='599.73' y2='564.29'/>
<text class='end' x='48' y='564.29' dy='.35em'>32</text>
<line class='grid' x1='56' y1='481.43' x2='599.73' y2='481.43'/>
<text class='end' x='48' y='481.43' dy='.35em'>34</text>
<line class='grid' x1='56' y1='398.57' x2='599.73' y2='398.57'/>
<text class='end' x='48' y='398.57' dy='.35em'>36</text>
<line class='grid' x1='56' y1='315.71' x2='599.73' y2='315.71'/>
<text class='end' x='48' y='315.71' dy='.35em'>38</text>
<line class='grid' x1='56' y1='232.86' x2='599.73' y2='232.86'/>
<text class='end' x='48' y='232.86' dy='.35em'>40</text>
<line class='grid' x1='56' y1='150' x2='599.73' y2='150'/>
<text class='end' x='48' y='150' dy='.35em'>42</text>
<line class='axis' x1='56' y1='730' x2='599.73' y2='730'/>
<line class='axis' x1='105.73' y1='730' x2='105.73' y2='736'/>
<text class='middle' x='105.73' y='746' dy='.35em'>1 Sep</text>
<text class='strong middle' x='105.73' y='761' dy='.35em'>2026</text>
<line class='axis' x1='157.73' y1='730' x2='157.73' y2='736'/>
<text class='middle' x='157.73' y='746' dy='.35em'>1 Oct</text>
<line class='axis' x1='211.47' y1='730' x2='211.47' y2='736'/>
<text class='middle' x='211.47' y='746' dy='.35em'>1 Nov</text>
<line class='axis' x1='263.47' y1='730' x2='263.47' y2='736'/>
<text class='middle' x='263.47' y='746' dy='.35em'>1 Dec</text>
<line class='axis' x1='317.2' y1='730' x2='317.2' y2='736'/>
<text class='middle' x='317.2' y='746' dy='.35em'>1 Jan</text>
<text class='strong middle' x='317.2' y='761' dy='.35em'>2027</text>
<line class='axis' x1='370.93' y1='730' x2='370.93' y2='736'/>
<text class='middle' x='370.93' y='746' dy='.35em'>1 Feb</text>
<line class='axis' x1='419.47' y1='730' x2='419.47' y2='736'/>
<text class='middle' x='419.47' y='746' dy='.35em'>1 Mar</text>
<line class='axis' x1='473.2' y1='730' x2='473.2' y2='736'/>
<text class='middle' x='473.2' y='746' dy='.35em'>1 Apr</text>
<line class='axis' x1='525.2' y1='730' x2='525.2' y2='736'/>
<text class='middle' x='525.2' y='746' dy='.35em'>1 May</text>
<line class='axis' x1='578.93' y1='730' x2='578.93' y2='736'/>
<text class='middle' x='578.93' y='746' dy='.35em'>1 Jun</text>
<g class='color0'>
<polyline class='band' points='104,526.59 156,416.59 208,355.49 208,444.97 156,502.53 104,606.13'/>
</g>
<g><title>penalty 11.74; another would gain 0.00</title><line class='axis' x1='104' y1='98' x2='104' y2='730'/>
<text class='strong' x='108' y='105' dy='.35em'>31 Aug 2026</text>
<text class='quiet' x='108' y='119' dy='.35em'>50 fish</text>
<text class='quiet' x='108' y='132' dy='.35em'>1 group</text>
</g>
<g><title>31.5 to under 32.5 cm: 50 measured</title><rect class='measured' x='104' y='545.64' width='77.0711' height='37.2857'/></g>
<g><title>29.5 to under 30.5 cm: about 0.3 escaped</title><rect class='escaped' x='104' y='630.57' width='0.3878' height='33.1429'/></g>
<g><title>30.5 to under 31.5 cm: about 0.7 escaped</title><rect class='escaped' x='104' y='589.14' width='1.0116' height='33.1429'/></g>
<g><title>31.5 to under 32.5 cm: about 0.6 escaped</title><rect class='escaped' x='181.07' y='547.71' width='0.9289' height='33.1429'/></g>
<g><title>32.5 to under 33.5 cm: about 0.2 escaped</title><rect class='escaped' x='104' y='506.29' width='0.2996' height='33.1429'/></g>
<g><title>penalty 11.74; another would gain 0.00</title><line class='axis' x1='208' y1='98' x2='208' y2='730'/>
<text class='strong' x='212' y='105' dy='.35em'>30 Oct 2026</text>
<text class='quiet' x='212' y='119' dy='.35em'>50 fish</text>
<text class='quiet' x='212' y='132' dy='.35em'>1 group</text>
</g>
<g><title>35.5 to under 36.5 cm: 50 measured</title><rect class='measured' x='208' y='379.93' width='77.0711' height='37.2857'/></g>
<line class='market' x1='56' y1='232.86' x2='599.73' y2='232.86'/>
<text class='strong' x='605.73' y='225.86' dy='.35em'>market</text>
<text class='strong' x='605.73' y='239.86' dy='.35em'>40 cm</text>
<g class='color0'>
<polyline class='forecast' points='208,400.23 209.73,398.29 261.73,380.86 417.73,380.86 471.47,356.84 523.47,287.1 547.73,232.86'/>
<path class='due' d='M547.73,232.86 m-6,0 l6,-6 l6,6 l-6,6 z'/>
<text class='strong middle halo' x='547.73' y='216.86' dy='.35em'>A: 14 May 2027</text>
</g>
<g class='color0'>
<polyline class='bell' points='104.02,726.27 104.03,719.61 104.06,712.95 104.11,706.28 104.18,699.62 104.3,692.96 104.49,686.29 104.77,679.63 105.17,672.97 105.75,666.3 106.55,659.64 107.61,652.98 108.99,646.31 110.7,639.65 112.78,632.99 115.22,626.32 117.95,619.66 120.92,613 123.99,606.34 127.02,599.67 129.84,593.01 132.26,586.35 134.13,579.68 135.31,573.02 135.71,566.36 135.31,559.69 134.13,553.03 132.26,546.37 129.84,539.7 127.02,533.04 123.99,526.38 120.92,519.72 117.95,513.05 115.22,506.39 112.78,499.73 110.7,493.06 108.99,486.4 107.61,479.74 106.55,473.07 105.75,466.41 105.17,459.75 104.77,453.08 104.49,446.42 104.3,439.76 104.18,433.1 104.11,426.43 104.06,419.77 104.03,413.11 104.02,406.44'/>
<polyline class='bell' points='208.02,577.54 208.03,570.15 208.06,562.77 208.1,555.38 208.17,547.99 208.28,540.6 208.44,533.21 208.7,525.83 209.06,518.44 209.57,511.05 210.28,503.66 211.21,496.27 212.42,488.89 213.92,481.5 215.73,474.11 217.85,466.72 220.22,459.33 222.79,451.95 225.44,444.56 228.06,437.17 230.48,429.78 232.57,422.39 234.18,415 235.2,407.62 235.55,400.23 235.2,392.84 234.18,385.45 232.57,378.06 230.48,370.68 228.06,363.29 225.44,355.9 222.79,348.51 220.22,341.12 217.85,333.74 215.73,326.35 213.92,318.96 212.42,311.57 211.21,304.18 210.28,296.8 209.57,289.41 209.06,282.02 208.7,274.63 208.44,267.24 208.28,259.85 208.17,252.47 208.1,245.08 208.06,237.69 208.03,230.3 208.02,222.91'/>
<polyline class='growth' points='104,566.36 156,459.56 208,400.23'/>
<g><title>A on 2026-08-31: 31.9 ± 1.0 cm, about 50 fish, and 2 more escaped</title><circle class='mean' cx='104' cy='566.36' r='3.5'/></g>
<g><title>A on 2026-10-30: 36.0 ± 1.1 cm, about 50 fish</title><circle class='mean' cx='208' cy='400.23' r='3.5'/></g>
<circle class='badge' cx='72' cy='566.36' r='9'/><text class='badge-name' x='72' y='566.36' dy='.35em'>A</text>
</g>
<text class='count' x='98' y='564.29' dy='.35em'>50</text>
<text class='count' x='202' y='398.57' dy='.35em'>50</text>
<g class='color0'>
<circle class='badge' cx='65' cy='794' r='9'/><text class='badge-name' x='65' y='794' dy='.35em'>A</text>
</g>
<text class='strong' x='82' y='794' dy='.35em'>should reach 40 cm about 14 May 2027</text>
<text class='' x='456' y='794' dy='.35em'>31.9 cm on 2026-08-31 to 36.0 cm on 2026-10-30, lately 2.86 cm a month at full pace</text>
<text class='quiet' x='56' y='823' dy='.35em'>An extra group has to improve the fit (2 × log likelihood) by more than a penalty of 3 × ln(fish measured, or 20 if fewer).</text>
<text class='quiet' x='56' y='841' dy='.35em'>A linked group never falls more than 5% below its longest mean so far, and may grow up to 6 cm a month.</text>
<text class='quiet' x='56' y='859' dy='.35em'>A market date is for the group&#39;s mean, and supposes that its recent growth goes on.</text>
<text class='quiet' x='56' y='877' dy='.35em'>Growth from January to December is taken as 0, 0, 20, 60, 100, 100, 100, 100, 90, 50, 15, 0% of full pace.</text>
<text class='quiet' x='56' y='895' dy='.35em'>The mesh lets half of the 25 cm fish slip through, with a range of 5 cm.</text>
</svg>

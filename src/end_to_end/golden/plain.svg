<svg xmlns="http://www.w3.org/2000/svg" width="940" height="907" viewBox="0 0 940 907">
<title>Fish size groups over time</title>
<style>
svg { font: 12px "Helvetica Neue", Helvetica, Arial, sans-serif; color: #27323a }
text { fill: currentColor }
.paper { fill: #fdfcf8 }
.heading { font-size: 22px; font-weight: bold }
.strong { font-weight: bold }
.quiet { font-size: 11px; fill: #66727a }
.middle { text-anchor: middle }
.end { text-anchor: end }
.grid { stroke: #ebe8de }
.axis { stroke: #98a2a8 }
.measured { fill: #b4bfc6 }
.escaped { fill: url(#hatching); stroke: #8a7a55; stroke-width: .4 }
.hatch { stroke: #8a7a55 }
.count { font-size: 8px; text-anchor: end; fill: #66727a }
.market { stroke: #27323a; stroke-width: 1.25 }
.count, .halo { paint-order: stroke; stroke: #fdfcf8; stroke-width: 2.5; stroke-linejoin: round }
.halo { stroke-width: 4 }
.band { fill: currentColor; opacity: .09 }
.bell { fill: none; stroke: currentColor; stroke-width: 1.4; stroke-linejoin: round }
.growth { fill: none; stroke: currentColor; stroke-width: 2; stroke-linejoin: round }
.mean { fill: currentColor; stroke: currentColor; stroke-width: 1.5 }
.unsure { fill: #fdfcf8 }
.forecast { stroke: currentColor; stroke-width: 2; stroke-dasharray: 6 5 }
.reached { fill: currentColor; stroke: #fdfcf8 }
.due { fill: #fdfcf8; stroke: currentColor; stroke-width: 2 }
.badge { fill: currentColor }
.badge-name { fill: #fff; font-size: 11px; font-weight: bold; text-anchor: middle }
.color0 { color: #c2491d }
.color1 { color: #0b6fb0 }
.color2 { color: #12855f }
.color3 { color: #9446a6 }
.color4 { color: #a87400 }
.color5 { color: #c73570 }
.color6 { color: #4a4fc4 }
.color7 { color: #5f7a12 }
</style>
<pattern id="hatching" width="3" height="3" patternUnits="userSpaceOnUse" patternTransform="rotate(45)">
<line class="hatch" y2="3"/></pattern>
<rect class="paper" width="100%" height="100%"/>
<text class='heading' x='56' y='34' dy='.35em'>Fish size groups over time</text>
<text class='' x='56' y='58' dy='.35em'>100 fish measured in 2 samples, starting on 1 Apr 2026</text>
<rect class='measured' x='56' y='75.5' width='31.2' height='9'/><text class='quiet' x='93.2' y='80' dy='.35em'>20 fish measured, in 2 cm bars</text>
<line class='growth' x1='277.2' y1='80' x2='299.2' y2='80'/>
<circle class='mean' cx='288.2' cy='80' r='3.5'/><text class='quiet' x='305.2' y='80' dy='.35em'>group&#39;s mean, shaded ± 1 SD</text>
<text class='strong end' x='48' y='132' dy='.35em'>cm</text>
<line class='grid' x1='56' y1='730' x2='364' y2='730'/>
<text class='end' x='48' y='730' dy='.35em'>32</text>
<line class='grid' x1='56' y1='672' x2='364' y2='672'/>
<text class='end' x='48' y='672' dy='.35em'>33</text>
<line class='grid' x1='56' y1='614' x2='364' y2='614'/>
<text class='end' x='48' y='614' dy='.35em'>34</text>
<line class='grid' x1='56' y1='556' x2='364' y2='556'/>
<text class='end' x='48' y='556' dy='.35em'>35</text>
<line class='grid' x1='56' y1='498' x2='364' y2='498'/>
<text class='end' x='48' y='498' dy='.35em'>36</text>
<line class='grid' x1='56' y1='440' x2='364' y2='440'/>
<text class='end' x='48' y='440' dy='.35em'>37</text>
<line class='grid' x1='56' y1='382' x2='364' y2='382'/>
<text class='end' x='48' y='382' dy='.35em'>38</text>
<line class='grid' x1='56' y1='324' x2='364' y2='324'/>
<text class='end' x='48' y='324' dy='.35em'>39</text>
<line class='grid' x1='56' y1='266' x2='364' y2='266'/>
<text class='end' x='48' y='266' dy='.35em'>40</text>
<line class='grid' x1='56' y1='208' x2='364' y2='208'/>
<text class='end' x='48' y='208' dy='.35em'>41</text>
<line class='grid' x1='56' y1='150' x2='364' y2='150'/>
<text class='end' x='48' y='150' dy='.35em'>42</text>
<line class='axis' x1='56' y1='730' x2='364' y2='730'/>
<line class='axis' x1='104' y1='730' x2='104' y2='736'/>
<text class='middle' x='104' y='746' dy='.35em'>1 Apr</text>
<text class='strong middle' x='104' y='761' dy='.35em'>2026</text>
<line class='axis' x1='208' y1='730' x2='208' y2='736'/>
<text class='middle' x='208' y='746' dy='.35em'>1 May</text>
<line class='axis' x1='315.47' y1='730' x2='315.47' y2='736'/>
<text class='middle' x='315.47' y='746' dy='.35em'>1 Jun</text>
<g class='color0'>
<polyline class='band' points='104,554.84 208,375.62 208,504.38 104,673.16'/>
</g>
<g><title>penalty 11.74; another would gain 0.00</title><line class='axis' x1='104' y1='98' x2='104' y2='730'/>
<text class='strong' x='108' y='105' dy='.35em'>1 Apr 2026</text>
<text class='quiet' x='108' y='119' dy='.35em'>50 fish</text>
<text class='quiet' x='108' y='132' dy='.35em'>1 group</text>
</g>
<g><title>33 to under 35 cm: 50 measured</title><rect class='measured' x='104' y='561.8' width='78' height='104.4'/></g>
<g><title>penalty 11.74; another would gain 0.00</title><line class='axis' x1='208' y1='98' x2='208' y2='730'/>
<text class='strong' x='212' y='105' dy='.35em'>1 May 2026</text>
<text class='quiet' x='212' y='119' dy='.35em'>50 fish</text>
<text class='quiet' x='212' y='132' dy='.35em'>1 group</text>
</g>
<g><title>37 to under 39 cm: 50 measured</title><rect class='measured' x='208' y='329.8' width='78' height='104.4'/></g>
<line class='market' x1='56' y1='266' x2='364' y2='266'/>
<text class='strong' x='370' y='259' dy='.35em'>market</text>
<text class='strong' x='370' y='273' dy='.35em'>40 cm</text>
<g class='color0'>
<line class='forecast' x1='208' y1='440' x2='312' y2='266'/>
<path class='due' d='M312,266 m-6,0 l6,-6 l6,6 l-6,6 z'/>
<text class='strong middle halo' x='312' y='250' dy='.35em'>A: 31 May 2026</text>
</g>
<g class='color0'>
<polyline class='bell' points='116.62,730 119.31,722.06 122.29,714.12 125.54,706.18 129,698.25 132.62,690.31 136.3,682.37 139.96,674.43 143.48,666.49 146.78,658.55 149.73,650.61 152.24,642.67 154.23,634.74 155.63,626.8 156.38,618.86 156.45,610.92 155.85,602.98 154.6,595.04 152.74,587.1 150.33,579.16 147.47,571.23 144.24,563.29 140.76,555.35 137.12,547.41 133.44,539.47 129.8,531.53 126.3,523.59 122.99,515.65 119.95,507.71 117.19,499.78 114.76,491.84 112.64,483.9 110.83,475.96 109.32,468.02 108.08,460.08 107.08,452.14 106.29,444.2 105.67,436.27 105.2,428.33 104.85,420.39 104.59,412.45 104.41,404.51 104.27,396.57 104.18,388.63 104.12,380.69 104.08,372.76 104.05,364.82 104.03,356.88 104.02,348.94'/>
<polyline class='bell' points='208.02,723.33 208.04,711.52 208.07,699.72 208.12,687.91 208.22,676.11 208.38,664.3 208.64,652.5 209.04,640.69 209.64,628.89 210.5,617.08 211.71,605.28 213.35,593.47 215.48,581.66 218.17,569.86 221.44,558.05 225.27,546.25 229.58,534.44 234.25,522.64 239.07,510.83 243.81,499.03 248.2,487.22 251.97,475.42 254.87,463.61 256.7,451.81 257.32,440 256.7,428.19 254.87,416.39 251.97,404.58 248.2,392.78 243.81,380.97 239.07,369.17 234.25,357.36 229.58,345.56 225.27,333.75 221.44,321.95 218.17,310.14 215.48,298.34 213.35,286.53 211.71,274.72 210.5,262.92 209.64,251.11 209.04,239.31 208.64,227.5 208.38,215.7 208.22,203.89 208.12,192.09 208.07,180.28 208.04,168.48 208.02,156.67'/>
<polyline class='growth' points='104,614 208,440'/>
<g><title>A on 2026-04-01: 34.0 ± 1.0 cm, about 50 fish</title><circle class='mean' cx='104' cy='614' r='3.5'/></g>
<g><title>A on 2026-05-01: 37.0 ± 1.1 cm, about 50 fish</title><circle class='mean' cx='208' cy='440' r='3.5'/></g>
<circle class='badge' cx='72' cy='614' r='9'/><text class='badge-name' x='72' y='614' dy='.35em'>A</text>
</g>
<text class='count' x='98' y='614' dy='.35em'>50</text>
<text class='count' x='202' y='382' dy='.35em'>50</text>
<g class='color0'>
<circle class='badge' cx='65' cy='794' r='9'/><text class='badge-name' x='65' y='794' dy='.35em'>A</text>
</g>
<text class='strong' x='82' y='794' dy='.35em'>should reach 40 cm about 31 May 2026</text>
<text class='' x='456' y='794' dy='.35em'>34.0 cm on 2026-04-01 to 37.0 cm on 2026-05-01, lately 3.00 cm a month</text>
<text class='quiet' x='56' y='823' dy='.35em'>An extra group has to improve the fit (2 × log likelihood) by more than a penalty of 3 × ln(fish measured, or 20 if fewer).</text>
<text class='quiet' x='56' y='841' dy='.35em'>A linked group never falls more than 5% below its longest mean so far, and may grow up to 6 cm a month.</text>
<text class='quiet' x='56' y='859' dy='.35em'>A market date is for the group&#39;s mean, and supposes that its recent growth goes on.</text>
<text class='quiet' x='56' y='877' dy='.35em'>No allowance is made for fish that slip through the mesh.</text>
</svg>

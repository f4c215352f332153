<svg xmlns="http://www.w3.org/2000/svg" width="960" height="660" viewBox="0 0 960 660" font-family="sans-serif" font-size="14" fill="#aab6c8">
<title>Eye diagram</title>
<rect width="960" height="660" fill="#161d29"/>
<text x="80" y="44" font-size="24" fill="#ffffff">Violations: 5 of 26 edges</text>
<text x="80" y="70">Worst margin: -51 fs, inside the mask (bit 52, folded to 649 fs)</text>
<svg x="80" y="120" width="800" height="400">
<rect width="800" height="400" fill="#090d14"/>
<line y1="40" x2="800" y2="40" stroke="#4cc2ff" stroke-width="2"/>
<line y1="360" x2="800" y2="360" stroke="#4cc2ff" stroke-width="2"/>
<g fill="none" stroke="#4cc2ff" stroke-opacity="0.87" stroke-width="1.2">
<path d="M-36.40 360c110 0 110 -320 220 -320M763.60 360c110 0 110 -320 220 -320"/>
<path d="M-72.40 40c110 0 110 320 220 320M727.60 40c110 0 110 320 220 320"/>
<path d="M631.60 360c110 0 110 -320 220 -320M-168.40 360c110 0 110 -320 220 -320"/>
<path d="M513.20 40c110 0 110 320 220 320"/>
<path d="M485.20 360c110 0 110 -320 220 -320"/>
<path d="M-66.00 40c110 0 110 320 220 320M734.00 40c110 0 110 320 220 320"/>
<path d="M-40.40 360c110 0 110 -320 220 -320M759.60 360c110 0 110 -320 220 -320"/>
<path d="M13.20 40c110 0 110 320 220 320"/>
<path d="M-22.80 360c110 0 110 -320 220 -320M777.20 360c110 0 110 -320 220 -320"/>
<path d="M34.80 40c110 0 110 320 220 320"/>
<path d="M-55.60 360c110 0 110 -320 220 -320M744.40 360c110 0 110 -320 220 -320"/>
<path d="M669.20 40c110 0 110 320 220 320M-130.80 40c110 0 110 320 220 320"/>
<path d="M-96.40 360c110 0 110 -320 220 -320M703.60 360c110 0 110 -320 220 -320"/>
<path d="M-12.40 40c110 0 110 320 220 320M787.60 40c110 0 110 320 220 320"/>
<path d="M-30.80 360c110 0 110 -320 220 -320M769.20 360c110 0 110 -320 220 -320"/>
<path d="M-54.80 40c110 0 110 320 220 320M745.20 40c110 0 110 320 220 320"/>
<path d="M-96.40 360c110 0 110 -320 220 -320M703.60 360c110 0 110 -320 220 -320"/>
<path d="M541.20 40c110 0 110 320 220 320"/>
<path d="M474.80 360c110 0 110 -320 220 -320"/>
<path d="M470.00 360c110 0 110 -320 220 -320"/>
<path d="M520.40 40c110 0 110 320 220 320"/>
</g>
<polygon points="304.00,-1 560.00,-1 560.00,401 304.00,401" fill="#ffd24d" fill-opacity="0.13" stroke="#ffd24d"/>
<line x1="400.00" x2="400.00" y2="400" stroke="#ffd24d" stroke-dasharray="6 5"/>
<line y1="200" x2="800" y2="200" stroke="#aab6c8" stroke-dasharray="2 4"/>
<g fill="none" stroke="#ff3b3b" stroke-opacity="1.00" stroke-width="1.2">
<path d="M438.80 40c110 0 110 320 220 320"/>
<path d="M421.20 360c110 0 110 -320 220 -320"/>
<path d="M442.00 40c110 0 110 320 220 320"/>
<path d="M409.20 360c110 0 110 -320 220 -320"/>
<path d="M443.60 40c110 0 110 320 220 320"/>
</g>
</svg>
<g transform="translate(80 120)">
<line x1="0" y1="400" x2="0" y2="406" stroke="#aab6c8"/>
<text x="0" y="422" text-anchor="middle">0</text>
<line x1="80" y1="400" x2="80" y2="406" stroke="#aab6c8"/>
<text x="80" y="422" text-anchor="middle">0.1</text>
<line x1="160" y1="400" x2="160" y2="406" stroke="#aab6c8"/>
<text x="160" y="422" text-anchor="middle">0.2</text>
<line x1="240" y1="400" x2="240" y2="406" stroke="#aab6c8"/>
<text x="240" y="422" text-anchor="middle">0.3</text>
<line x1="320" y1="400" x2="320" y2="406" stroke="#aab6c8"/>
<text x="320" y="422" text-anchor="middle">0.4</text>
<line x1="400" y1="400" x2="400" y2="406" stroke="#aab6c8"/>
<text x="400" y="422" text-anchor="middle">0.5</text>
<line x1="480" y1="400" x2="480" y2="406" stroke="#aab6c8"/>
<text x="480" y="422" text-anchor="middle">0.6</text>
<line x1="560" y1="400" x2="560" y2="406" stroke="#aab6c8"/>
<text x="560" y="422" text-anchor="middle">0.7</text>
<line x1="640" y1="400" x2="640" y2="406" stroke="#aab6c8"/>
<text x="640" y="422" text-anchor="middle">0.8</text>
<line x1="720" y1="400" x2="720" y2="406" stroke="#aab6c8"/>
<text x="720" y="422" text-anchor="middle">0.9</text>
<line x1="800" y1="400" x2="800" y2="406" stroke="#aab6c8"/>
<text x="800" y="422" text-anchor="middle">1</text>
<text x="400" y="446" text-anchor="middle">Position in the unit interval of 1000 fs</text>
<text x="400.00" y="-10" text-anchor="middle" fill="#ffd24d">setup ‹ clock edge › hold</text>
<text x="-8" y="45" text-anchor="end">high</text>
<text x="-8" y="205" text-anchor="end">50%</text>
<text x="-8" y="365" text-anchor="end">low</text>
<circle cx="519.20" cy="200" r="7" fill="none" stroke="#ffffff" stroke-width="2"/>
<text y="480">An edge is red if it crosses 50% inside the yellow mask or on its boundary. The ring marks the worst edge.</text>
<text y="502" font-size="12">setup 120 fs · hold 200 fs · bits 60 · seed 7</text>
<text y="520" font-size="12">jitter 60 fs RMS · wander up to 400 fs · wander period 20 bits</text>
</g>
</svg>

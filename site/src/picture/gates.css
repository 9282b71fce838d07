.gate { stroke-width: 1.4; stroke-linejoin: round }
.plate text { fill: #161a26; font-size: 8.5px; font-weight: 800; text-anchor: middle }

.gate { stroke-width: 1.4; stroke-linejoin: round }
.plate text { fill: #161a26; font-size: 8.5px; font-weight: 800; text-anchor: middle }

/* An enlarged plate grows upward, so that it doesn't hide its gate. */
.plate { transform: translateY(5px) scale(max(1, 0.85 * var(--text-scale, 1))) translateY(-5px) }

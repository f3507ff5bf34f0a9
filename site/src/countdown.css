.countdown { color: var(--candle); font-weight: 600; font-variant-numeric: tabular-nums; white-space: nowrap }

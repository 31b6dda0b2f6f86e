.station { display: flex; gap: 0.75rem; align-items: start; padding-block: 0.25rem }
.station .mark { flex: none }
.station > div { display: grid }
.station small, .station em { font-weight: 400 }

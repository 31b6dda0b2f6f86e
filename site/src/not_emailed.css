.not-emailed { flex-direction: column; gap: 0.4rem }
.not-emailed > * { margin: 0 }
.not-emailed strong { margin-inline-end: 0.4rem }

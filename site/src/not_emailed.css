.not-emailed { overflow-wrap: anywhere }
.not-emailed h2 { margin: 0; color: inherit }
.not-emailed p { margin-block: 0.25rem 0.5rem }
.not-emailed ul { margin: 0 }
.not-emailed strong { margin-inline-end: 0.4rem }

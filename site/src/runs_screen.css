.runs {
  display: grid;
  grid-template-columns: repeat(auto-fill, minmax(min(20rem, 100%), 1fr));
  gap: 1.25rem;
  padding: 0;
  list-style: none;
}

/* The title's link covers its whole card. */
.runs > li { position: relative; align-content: start; margin: 0 }
.runs > li:hover { border-color: var(--primary) }
h2 a { color: inherit; text-decoration: none }
h2 a::after { content: ""; position: absolute; inset: 0; z-index: 1 }
.runs .button { z-index: 2 }

.heading { display: grid; grid-template-columns: minmax(0, 1fr) auto; gap: 0.5rem; align-items: start }
.faded { opacity: 0.4; filter: grayscale(1) }
.own { display: flex; gap: 0.5rem; align-items: center; font-weight: 600 }

.diagram { width: 100%; max-width: 24rem; margin-inline: auto; print-color-adjust: exact }

.cab {
  position: relative;
  width: 76%;
  margin: 0 auto 5px;
  padding: 2.6rem 0 0.6rem;
  border-radius: 2.2rem 2.2rem 0.4rem 0.4rem;
  background: var(--cab);
  color: #fff;
}

/* The windscreen, and then the mirrors. */
.cab::before {
  content: "";
  position: absolute;
  inset: 1.1rem 9% auto;
  height: 1.05rem;
  border-radius: 1.2rem 1.2rem 0.2rem 0.2rem;
  background: #fdeee2;
}

.cab::after {
  content: "";
  position: absolute;
  inset: 2rem -0.9rem auto;
  height: 0.45rem;
  border-inline: 0.9rem solid var(--steel);
  border-radius: 3px;
}

.hold { display: grid; gap: 2px; padding: 4px; border: 3px solid var(--steel); border-radius: 0.6rem }

.cab, .wall, .doors {
  font-size: 0.7rem;
  font-weight: 700;
  letter-spacing: 0.12em;
  text-align: center;
  text-transform: uppercase;
}

.wall { margin: 2px -12px; padding: 2px; border-radius: 4px; background: var(--foreground); color: var(--background) }
.doors { margin-top: 0.3rem; color: var(--muted-foreground) }

.cargo-row {
  display: grid;
  grid-template-columns: 2.5rem 1fr;
  align-items: center;
  padding: 4px;
  border-radius: 5px;
  background: var(--goods-tint, none);
  color: var(--goods-text, var(--muted-foreground));
  break-inside: avoid;
}

.cargo-row small { grid-column: 2; color: inherit }
.row-label { display: flex; gap: 4px; align-items: center; font-size: 0.8rem; font-weight: 600 }
.places { display: grid; gap: 3px }
.crate, .vacant { height: 1.9rem; border-radius: 4px }
.vacant { border: 1px dashed color-mix(in srgb, currentColor 45%, transparent) }

.crate {
  display: grid;
  place-items: center;
  overflow: hidden;
  background: var(--goods);
  box-shadow: inset 0 -3px 0 #0002;
  color: #1d1713;
  font: 700 0.75rem ui-monospace, monospace;
  text-transform: uppercase;
}

/* The second shade shows where one station ends and the next begins. */
.crate.alternate { background: color-mix(in srgb, var(--goods) 60%, #fff) }
.crate.faint { opacity: 0.45 }

.legend { display: flex; gap: 1rem; justify-content: center; margin-top: 0.6rem; font-size: 0.85rem }
.legend span { display: inline-flex; gap: 0.3rem; align-items: center; color: var(--goods-text) }

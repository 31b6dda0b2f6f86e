.room { display: grid; grid-template-columns: 1fr auto 1fr; gap: 0.6rem; align-items: center }

.room p {
  display: flex;
  flex-wrap: wrap;
  gap: 0 0.4rem;
  align-items: center;
  justify-content: center;
  margin: 0;
  padding: 0.6rem;
  border-radius: var(--radius);
  background: var(--goods-tint);
  color: var(--goods-text);
}

.room strong { font-size: 1.75rem; line-height: 1.2 }
.room p span { flex-basis: 100%; text-align: center }

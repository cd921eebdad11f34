.rules { gap: 3px; }

.rules :global(li) {
  gap: 2px;
  padding: 4px 8px 4px 0;
  border: 0;
  border-radius: 8px;
  background: #ffffff0a;
}

.rules :global(li:has(.broken)) { background: #ff827926; }

.rule {
  display: flex;
  flex: 1;
  align-items: center;
  justify-content: space-between;
  gap: 8px;
  line-height: 1.25;
}

.rule strong { display: block; font-size: 0.9rem; }
.rule small { display: block; color: var(--faint); font-size: 0.74rem; }
.rule input { flex: none; }
.off strong { color: var(--faint); font-weight: 400; text-decoration: line-through; }
.broken strong { color: var(--alarm); }

.scales { display: flex; }
.scales button { flex: auto; padding-inline: 6px; }

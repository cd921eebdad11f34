.goal strong { color: var(--alarm); }
.count { font-size: 0.9rem; }
.hint { min-height: 1.4em; color: var(--player); font-size: 0.9rem; }

ol { margin: 0; padding: 0; list-style: none; }
li { margin: 0; }

.choice {
  display: flex;
  align-items: center;
  gap: 10px;
  justify-content: start;
  width: 100%;
  padding: 9px 10px;
  border-radius: 8px;
}

.choice:hover { background: #ffffff0d; }
.choice[aria-current="true"] { background: var(--accent); font-weight: 600; }
.choice small { margin-inline-start: auto; color: var(--player); }
.won { color: var(--player); }

.victory {
  display: flex;
  flex-wrap: wrap;
  align-items: center;
  justify-content: space-between;
  gap: 8px;
  padding: 10px 14px;
  border: 1px solid var(--player);
  border-radius: 12px;
  background: var(--panel);
  box-shadow: 0 0 24px #ffc15e55;
  animation: rise 0.4s ease-out;
}

.victory p { margin: 0; }
.victory strong { margin-inline-end: 0.3em; color: var(--player); font: 700 1.25rem var(--font-heading); }

@keyframes rise { from { opacity: 0; translate: 0 12px; } }

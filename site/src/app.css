.page {
  max-width: 1440px;
  margin: 0 auto;
  padding: 10px 20px;
  background: none;
}

header {
  display: flex;
  flex-wrap: wrap;
  align-items: center;
  gap: 8px 20px;
  margin-bottom: 10px;
}

h1 {
  margin: 0;
  color: var(--player);
  font-size: 1.7rem;
}

h1 em { color: var(--partner); }

main {
  display: grid;
  grid-template-columns: minmax(0, 1fr) 330px;
  align-items: start;
  gap: 16px;
}

.side { margin: 0; padding: 0; }

.instrument, .side {
  display: grid;
  grid-template-columns: minmax(0, 1fr);
  gap: 10px;
}

@media (width < 1120px) {
  main { grid-template-columns: minmax(0, 1fr); gap: 10px; }
  .side { grid-template-columns: repeat(auto-fit, minmax(min(100%, 19rem), 1fr)); align-items: start; }
}

@media (width < 760px) {
  .page { padding-inline: 8px; }
  header { gap: 0 8px; }
  h1 { font-size: 1.35rem; }
  .tools { --gap: 0; }
  .tools button { padding-inline: 8px; }
  .modes { order: 1; width: 100%; }
}

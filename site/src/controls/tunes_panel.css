.tunes {
  display: grid;
  grid-template-columns: 1fr 1fr;
  gap: 6px;
}

.tunes button { justify-content: start; padding-inline: 8px; }

.opening {
  display: flex;
  gap: 6px;
  margin-top: 0.5em;
}

/* It keeps to its own side, so that a double click on Begin here doesn't land on it. */
.drop { margin-inline-start: auto; }

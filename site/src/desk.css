/* The margin is the column to the left of the five tones' columns. */
.desk {
  --margin: 11.25rem;
  padding: 0.75rem 1.1rem;
  border: 1px solid var(--seam);
  border-radius: 0.9rem;
  background: var(--bench);
}

footer {
  display: flex;
  flex-wrap: wrap;
  gap: 0.25rem;
  margin-top: 0.6rem;
  padding-top: 0.6rem;
  border-top: 1px solid var(--seam);
}

.end { margin-left: auto }

/* This keeps the four buttons on one line. */
@media (max-width: 68rem) {
  footer .ghost { padding-inline: 0.4rem }
}

@media (max-width: 56rem) {
  .desk { padding: 0.75rem 0.5rem }
}

@media (max-width: 32rem) {
  .desk { --margin: 4.9rem }
}

/* The five columns need the whole window, so what was in the margin goes above them. */
@media (max-width: 24rem) {
  .desk {
    margin-inline: -0.75rem;
    padding-inline: 0.25rem;
    border-inline: 0;
    border-radius: 0;
  }
}

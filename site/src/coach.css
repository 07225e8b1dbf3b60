.coach {
  grid-column: 1 / -1;
  align-content: center;
  margin: 0;
  padding-left: 12px;
  border-left: 2px solid var(--ink);
  color: var(--faint);
  font-size: 0.95rem;
  line-height: 1.4;
}

strong { display: block; color: #fff }

/* There's room for the longest advice, so that the sky never moves under the pointer. */
@media (width < 960px) {
  .coach { min-height: 4.2em }
}

@media (width < 640px) {
  .coach { min-height: 5.6em; font-size: 0.85rem }
}

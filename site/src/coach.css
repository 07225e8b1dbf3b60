.coach {
  grid-column: 1 / -1;
  display: grid;
  align-items: center;
  padding-left: 12px;
  border-left: 2px solid var(--ink);
  color: var(--faint);
  font-size: 0.95rem;
  line-height: 1.4;
}

p { grid-area: 1 / 1; margin: 0 }
.room { visibility: hidden }
strong { display: block; color: #fff }

@media (width < 640px) {
  .coach { font-size: 0.85rem }
}

h2 {
  color: var(--amber);
  font: italic 1.7rem / 1.2 var(--font-heading);
  outline: none;
}

ul {
  display: grid;
  gap: 0.8rem;
  padding: 0;
  list-style: none;
}

.keys {
  display: flex;
  flex-wrap: wrap;
  gap: 0.4rem 1rem;
}

@media (pointer: coarse) {
  .keys { display: none }
}

@media (max-width: 62rem) {
  .help span { display: none }
}

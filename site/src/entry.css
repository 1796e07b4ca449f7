.entry {
  display: grid;
  gap: 0.6rem;
  max-width: none;
}

h2 {
  display: flex;
  align-items: center;
  gap: 0.7rem;
  margin: 0;
  font-size: clamp(1.15rem, 2.4vw, 1.6rem);
  font-weight: 400;
  line-height: 1.1;
}

.pentagon { --size: 2.5rem; --fill: var(--amber) }

.controls {
  display: flex;
  flex-wrap: wrap;
  gap: 0.5rem;
}

.controls > input, .controls > button { height: 3rem }
.controls > button { padding-inline: 1.4rem }

input {
  flex: 1 1 9rem;
  width: 9rem;
  background: var(--night);
  font-size: 1.4rem;
  font-weight: 700;
  letter-spacing: 0.35em;
  padding-inline: 0.8rem 0;
}

input::placeholder {
  opacity: 0.75;
  font-weight: 400;
  letter-spacing: normal;
}

.tools {
  display: flex;
  flex: 1 1 auto;
  flex-wrap: wrap;
  align-items: center;
  justify-content: space-around;
}

.tools button { gap: 0.3rem; padding-inline: min(0.55rem, 1.3vw) }

#advice {
  margin: 0;
  color: var(--muted-foreground);
}

#advice.is-warning { color: var(--pale-red) }

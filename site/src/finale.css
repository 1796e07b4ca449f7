.finale {
  display: flex;
  flex-wrap: wrap;
  align-items: center;
  justify-content: space-between;
  gap: 0.75rem;
  min-height: 7.6rem;
  padding-inline: 0.4rem;
}

h2 {
  margin: 0;
  color: var(--amber);
  font: italic clamp(1.4rem, 2.6vw, 2rem) / 1.2 var(--font-heading);
}

p { margin: 0.3rem 0 0 }

.confetti {
  position: absolute;
  inset: 0;
  overflow: hidden;
  container-type: size;
  background: radial-gradient(closest-side, #8fc2ff66, transparent);
  animation: glow 1.5s 1.6s both;
}

/* Each letter turns by the golden angle from the last, which spreads them evenly. */
.confetti span {
  --angle: calc(var(--index) * 137.5deg);
  --reach: calc(0.62 + var(--index) / 80);

  position: absolute;
  inset: 48% auto auto 49%;
  color: hsl(var(--hue) 80% 76%);
  font-size: 7cqmin;
  font-weight: 700;
  line-height: 1;
  opacity: 0;
  animation: burst 3s 1.9s cubic-bezier(0.1, 0.8, 0.3, 1);
}

@keyframes glow { from { opacity: 0 } }

@keyframes burst {
  from, 65% { opacity: 1 }
  to {
    translate: calc(cos(var(--angle)) * var(--reach) * 48cqw) calc(sin(var(--angle)) * var(--reach) * 48cqh);
    rotate: calc(cos(var(--angle)) * 50deg);
  }
}

@media (prefers-reduced-motion: reduce) {
  .confetti, .confetti span { animation: none }
}

ol {
  margin: 0;
  padding: 0;
  list-style: none;
}

li { margin: 0 }

button {
  display: flex;
  align-items: center;
  justify-content: start;
  gap: 0.6rem;
  width: 100%;
  min-height: clamp(1.4rem, 3.6dvh, 2.4rem);
  padding: 0 0.5rem;
  border-radius: 8px;
  font-size: 0.92rem;
  line-height: 1.15;
  text-align: start;
}

button:hover { background: #ffffff12 }
button[aria-current="true"] { background: #ffb62730 }

.pentagon { --size: 1.45rem; --fill: #ddd7c9 }
.pentagon.finished { --fill: hsl(var(--hue) 46% 68%) }
.pentagon.impossible { --fill: #d63a2f; color: white }

.clue { flex: 1 }
.clue:has(+ .word) { color: var(--muted-foreground) }
.clue:empty { display: none }
.word { letter-spacing: 0.1em }
.flag { color: var(--pale-red) }

@media (pointer: coarse) and (max-width: 52rem) {
  button { min-height: 2.5rem }
}

/* The look takes a selected control out of a high-contrast theme's forced colors, so none of the
   colors above may reach it. */
@media (forced-colors: active) {
  button[aria-current="true"] { background: Highlight; color: HighlightText; outline-color: CanvasText }
  button[aria-current="true"] > * { background: none; color: inherit !important }
}

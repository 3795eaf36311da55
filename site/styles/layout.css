/* The page is a cookbook's spread, with the words on paper and the set in the dark beside them. */
body { background: var(--night); }

.spread {
  display: grid;
  grid-template: "recipe set instruments" 1fr / clamp(21rem, 25vw, 28rem) minmax(0, 1fr) clamp(16rem, 20vw, 24rem);
}

.recipe {
  grid-area: recipe;
  display: flex;
  flex-direction: column;
  gap: 1rem;
  padding: 1.5rem 1.75rem;
  background: var(--paper);
  color: var(--ink);
}

.set, .instruments {
  display: grid;
  align-content: start;
  background: var(--night);
  color: var(--chalk);
}

.set {
  grid-area: set;
  justify-self: center;
  width: 100%;
  max-width: max(44rem, (100dvh - 9rem) * 1.21);
  padding: 1.25rem;
}

.instruments { grid-area: instruments; gap: 1.25rem; padding: 1.25rem 1.25rem 1.25rem 0; }

@media (max-width: 74rem) {
  .spread { grid-template: "recipe set" auto "recipe instruments" 1fr / 21rem minmax(0, 1fr); }
  .instruments { grid-template-columns: repeat(auto-fit, minmax(12rem, 1fr)); padding: 0 1.25rem 1.25rem; }
}

@media (max-width: 54rem) {
  .spread { grid-template: "recipe" "set" "instruments" 1fr / minmax(0, 1fr); }
  .recipe { padding: 1rem; }
  .set { padding: 0.5rem 0.5rem 1.25rem; }
}

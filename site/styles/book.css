.recipe h1 { color: #a63a18; font-size: 1.2rem; font-style: italic; font-weight: 600; letter-spacing: 0; }
.recipe h2 { margin: 0; font: 700 1.8rem / 1.1 var(--font-heading); letter-spacing: -0.01em; }

.recipe [role="tablist"] { display: flex; gap: 0.3rem; overflow: visible; border: 0; box-shadow: none; }
.recipe [role="tab"] {
  flex: 0 1 2.2rem;
  justify-content: center;
  min-width: 0;
  min-height: 0;
  height: auto;
  aspect-ratio: 1;
  margin: 0;
  padding: 0;
  border: 1px solid #cdbfa7;
  border-radius: 50%;
  box-shadow: none;
  color: var(--ink);
}
.recipe [role="tab"] [data-tip] { display: grid; place-items: center; width: 100%; aspect-ratio: 1; }
.finished { position: relative; }
.finished::after {
  content: "✓";
  position: absolute;
  inset: auto -0.2rem -0.25rem auto;
  width: 0.95rem;
  border-radius: 50%;
  background: #3d6820;
  color: white;
  font-size: 0.6rem;
  line-height: 0.95rem;
}
.recipe [role="tab"][aria-selected="true"] { border-color: var(--ink); background: var(--ink); color: var(--paper); }

.recipe [role="tabpanel"] { display: grid; gap: 0.8rem; margin: 0; padding: 0.25rem 0 0; }
.recipe [role="tabpanel"] > p, .tips { font: 1.06rem / 1.45 var(--font-heading); }
.recipe p { margin: 0; }
.recipe em[class] { font-style: normal; font-weight: 700; }
.recipe em.direct { color: #8c5c00; }
.recipe em.stopped { color: #4d5b8f; }
.recipe em.traced { color: #17669f; }
.recipe em.soft { color: #ad4f0e; }
.recipe em.fill { color: #1b7351; }
.recipe em.glare { color: #b02674; }

.tips { display: block; margin: 0; font-size: 1rem; line-height: 1.3; }
.tips dt { color: var(--ink); font-size: inherit; font-weight: 700; }
.tips dd { margin: 0 0 0.4rem; }

.task { display: grid; margin: 0.35rem 0 0; gap: 0.55rem; padding: 0.9rem 1rem; border: 1px solid #dccdb2; border-radius: 0.6rem; background: #fffcf5; transition: background 0.3s; }
.task h3 { display: flex; align-items: center; gap: 0.3rem; height: 1rem; color: #a63a18; font: 700 0.72rem var(--font-sans); letter-spacing: 0.09em; text-transform: uppercase; }
.task > p:first-of-type { font-weight: 600; }
.task.done { border-color: #9dbb83; background: #eef5e1; }
.task.done h3 { color: #3d6820; }
.guesses { display: flex; gap: 0.35rem; }
.guesses button { flex: auto; padding-inline: 0.4rem; }

.bests h3 { margin: 0.3rem 0; color: #6b5b4b; font: 700 0.72rem var(--font-sans); letter-spacing: 0.09em; text-transform: uppercase; }
.bests dl { display: flex; justify-content: space-between; gap: 0.5rem; margin: 0; font-size: 0.78rem; }
.bests div { display: block; }
.bests dt { color: #6b5b4b; font-size: inherit; }
.bests dd { margin: 0; font-weight: 600; }

#checklist { margin: 0; padding: 0; border-bottom: 1px solid #dccdb2; font-size: 0.85rem; line-height: 1.3; list-style: none; }
#checklist li { display: grid; grid-template: "icon mark mark" "icon figure outcome" / 1.1rem minmax(0, 1fr) auto; align-items: baseline; gap: 0 0.4rem; margin: 0; padding: 0.35rem 0; border-top: 1px solid #dccdb2; --outcome: #a63a18; }
#checklist .met { --outcome: #3d6820; }
#checklist svg { grid-area: icon; align-self: center; width: 1.1rem; height: 1.1rem; color: var(--outcome); }
#checklist .mark { grid-area: mark; }
#checklist .mark b { font-weight: 600; }
#checklist .figure b { font: 700 1.05rem var(--font-heading); font-variant-numeric: lining-nums; }
#checklist .was { white-space: nowrap; }
#checklist .outcome { color: var(--outcome); font-size: 0.78rem; font-weight: 600; }

.recipe footer { --gap: 0.1rem; margin-inline-start: -0.6rem; }

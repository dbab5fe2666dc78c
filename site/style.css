@import "stet/look";

@palette { color: #ffd166; gray: cool }

/* It's always dusk here. Each view's own rules are in the style sheet beside it. */
:root:has(.dark) {
  --background: #071827;
  --card: #0c2236;
  --popover: #102b43;
  --muted: #15334d;
  --secondary: #1b3d5a;
  --input: #6a8fab;
  --accent: #1b3d5a;
  --border: #1f405c;
  --foreground: #eef4f7;
  --muted-foreground: #a3bccd;
  --primary: #ffd166;
  --primary-foreground: #1c1503;
  --harsh: #ff7a70;
  --font-heading: "Iowan Old Style", "Palatino Linotype", Palatino, Georgia, serif;
}

.page { max-width: 100rem; margin: auto; padding: 1rem 1.5rem 3rem; }

.masthead { display: flex; flex-wrap: wrap; align-items: center; justify-content: space-between; gap: 0.75rem; margin-bottom: 1rem; }
.masthead h1 { font-size: 1.9rem; font-style: italic; font-weight: 500; }

main { display: grid; grid-template-columns: minmax(0, 1fr); gap: 1rem; }

.panel { min-width: 0; padding: 1rem; border: 1px solid var(--border); border-radius: 14px; background: var(--card); }
.panel h3 { font-family: var(--font-heading); }
.panel h2 { font-family: var(--font-heading); font-size: 1.3rem; font-weight: 500; }
.stage { padding: 0; overflow: hidden; }
.stage > footer { justify-content: space-between; padding: 0.5rem 1rem; }

[role="menuitem"] { padding-block: 0.4rem; }

/* The middle row takes up however much the editor is taller than the stage, so neither stretches. */
@media (width >= 1000px) {
  main {
    grid-template:
      "stage editor" min-content
      "lists editor" min-content
      "lists conditions" 1fr / minmax(0, 1fr) clamp(22rem, 27vw, 27rem);
    align-items: start;
  }

  .stage { grid-area: stage; }
  .editor { grid-area: editor; }
  .lists { grid-area: lists; }
  .conditions { grid-area: conditions; }
}

@media (width < 600px) {
  .page { padding-inline: 0.6rem; }
  .masthead .row { --gap: 0.35rem; }
  .masthead button:not(.icon) svg { display: none; }
}

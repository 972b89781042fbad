.help { width: min(48rem, 100vw - 1.5rem); max-width: none; background: var(--night); }
header { display: flex; align-items: center; justify-content: space-between; }
h2 { margin: 0; font-family: var(--font-heading); font-size: 1.7rem; }
p { margin-block: 1rem; color: inherit; }

.lessons { display: grid; grid-template-columns: repeat(auto-fit, minmax(12rem, 1fr)); gap: 1rem; }
figure { margin: 0; }
figure svg { width: 100%; height: auto; border-radius: var(--radius); background: #14424a; }
path { fill: #e3f4fd; stroke: #5fb4dc; stroke-width: 2; }
circle { fill: var(--chosen); stroke: white; stroke-width: 2.5; }
figcaption { color: #b9c3dc; }
strong { display: block; color: white; }
.wide-only { columns: 2; column-gap: 2.5rem; }

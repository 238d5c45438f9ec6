@import "stet/look";

@palette { color: #27478c; gray: warm }

:root {
  --font-heading: "Iowan Old Style", "Palatino Linotype", Palatino, Charter, Georgia, serif;
  --covered: light-dark(#2c8567, #43b08b);
  --uncovered: light-dark(#c07f0a, #e0a63a);
  --disputed: light-dark(#c22f4a, #e8647b);
  --boss: var(--primary);
  --colleague: color-mix(in srgb, var(--primary-text) 28%, var(--card));
}

main.reading { max-width: 48rem }

.sign-in { width: 100%; max-width: 24rem; margin-inline: auto }
.sign-in button { width: 100% }
.signed-out { visibility: hidden }
.sign-in-again { width: 26rem; border: 0; background: none; box-shadow: none }
.sign-in-again[open] { display: grid; gap: 1rem }
.sign-in-again > .row { order: -1 }
.sign-in-again::backdrop { background: var(--background) }
fieldset[name=code] { display: contents }
.me { display: flex; align-items: center; gap: .5rem; color: inherit; text-decoration: none }
main > .alert { max-width: none }

/* What people wrote, in their own words. */
blockquote {
  padding: 0;
  color: inherit;
  font: italic 1.05rem / 1.5 var(--font-heading);
  white-space: pre-line;
  overflow-wrap: anywhere;
}

@media print { main button { display: none } }

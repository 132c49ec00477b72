@import "stet/look";

@palette { color: #3ac4d0 }

:root {
  --font-heading: "Iowan Old Style", "Palatino Linotype", Palatino, Georgia, serif;
}

.app {
  display: grid;
  grid-template: auto minmax(0, 1fr) / minmax(0, 1fr);
  height: 100dvh;
  background: radial-gradient(ellipse 70% 65% at 34% 8%, #35535c, #17262d 60%, #10191e);
}

.app > header {
  display: flex;
  flex-wrap: wrap;
  align-items: center;
  gap: 0.25rem 2rem;
  padding: 0.6rem 1.25rem;
}

h1 {
  margin: 0;
  font-size: 1.45rem;
  font-weight: 500;
}

.extras {
  margin-inline-start: auto;
}

dialog.guide {
  width: min(52rem, 100vw - 2rem);
  max-width: none;
}

dialog.guide h2 {
  outline: none;
}

[role="tablist"] {
  max-width: 100%;
  border: 0;
  box-shadow: none;
}

.site {
  display: grid;
  grid-template: minmax(0, 1fr) / minmax(0, 1fr) clamp(22rem, 31vw, 32rem);
  margin: 0;
  padding: 0;
}

/* The picture is as wide as it can be while the slider still fits below it. */
main {
  position: relative;
  display: grid;
  place-self: center;
  gap: 0.6rem;
  width: min(100%, (100dvh - 10rem) * 1000 / 720);
  padding: 0 1.25rem 0.5rem;
}

/* In a low window the picture is narrow, so a challenge's count of the water can take three lines. */
@media (max-height: 40rem) {
  main {
    padding-bottom: 0;
    line-height: 1.25;
  }
}

aside {
  overflow-y: auto;
  margin: 0 1rem 1rem 0;
  border: 1px solid #ffffff14;
  border-radius: 0.75rem;
  background: #0c1418b0;
}

aside > section {
  display: grid;
  gap: 0.6rem;
  padding: 0.75rem 1.1rem;
}

aside > section:not(:last-child) {
  border-bottom: 1px solid #ffffff14;
}

aside :is(h2, p, ul, ol) {
  margin: 0;
}

aside :is(ul, ol) {
  display: grid;
  gap: 0.45rem;
  padding: 0;
  list-style: none;
}

h2 {
  font: 500 1.25rem var(--font-heading);
}

.backdrop {
  display: block;
  width: 100%;
  aspect-ratio: 1000 / 720;
}

/* In a narrow or a short window, the page scrolls and the panel goes below the picture. */
@media (max-width: 56rem), (max-height: 34rem) {
  .app {
    height: auto;
    min-height: 100dvh;
  }

  .app > header {
    column-gap: 0;
    padding-inline: 0.75rem;
  }

  h1 {
    font-size: 1.15rem;
  }

  [role="tablist"] {
    flex-basis: 100%;
    flex-wrap: wrap;
    row-gap: 0;
    order: 1;
  }

  .site {
    display: block;
  }

  main {
    width: 100%;
    padding: 0.75rem 0.5rem 1rem;
  }

  /* A finger on the picture can't scroll the page, so the picture never fills the window. */
  .stage {
    justify-self: center;
    width: min(100%, (100svh - 4rem) * 1000 / 720);
  }

  aside {
    display: grid;
    margin: 0 0.5rem 1rem;
  }
}

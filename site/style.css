@import "stet/look";

@palette { color: #3ac4d0 }

:root {
  --font-heading: "Iowan Old Style", "Palatino Linotype", Palatino, Georgia, serif;
}

.app {
  display: grid;
  grid-template: auto minmax(0, 1fr) / minmax(0, 1fr) clamp(22rem, 31vw, 30rem);
  height: 100dvh;
  background: radial-gradient(ellipse 70% 65% at 34% 8%, #35535c, #17262d 60%, #10191e);
}

.app > header {
  display: flex;
  grid-column: 1 / -1;
  flex-wrap: wrap;
  align-items: center;
  gap: 0.25rem 2rem;
  padding: 0.6rem 1.25rem;
}

h1 {
  margin: 0;
  font-size: 1.45rem;
  font-weight: 500;
}

/* The picture is as wide as it can be while the slider still fits below it. */
main {
  display: grid;
  place-self: center;
  gap: 0.6rem;
  width: min(100%, (100dvh - 10rem) * 1000 / 720);
  padding: 0 1.25rem 0.5rem;
}

.backdrop {
  width: 100%;
  aspect-ratio: 1000 / 720;
}

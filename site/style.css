@import "stet/look";

/* This is the blue of the china in the pictures. */
@palette { color: #33557c; gray: warm }

/* The type and the controls are large, for older eyes and hands. */
:root {
  --font-size: 1.1875rem;
  --font-heading: "Iowan Old Style", "Palatino Linotype", Palatino, Georgia, "Liberation Serif", serif;
  --spacing: 5px;
  --radius: 0.7rem;
  --background: light-dark(#faf5ea, #1c1a17);
  --card: light-dark(#fffdf8, #272420);
  --muted-foreground: light-dark(#5c5347, #c2b9aa);
  --line: light-dark(#e2d8c3, #454037);
  --leaf: light-dark(#35682a, #9fd08a);
  --leaf-wash: light-dark(#eaf2df, #26331f);
  --blue-wash: light-dark(#e8eff7, #222e3c);
}

h1 { font-size: clamp(2rem, 5vw, 2.75rem) }
h2 { font-size: 1.7rem }
h3 { font-size: 1.35rem }
h1, h2, h3 { font-weight: 600; letter-spacing: 0; line-height: 1.15 }
small { font-size: 1rem }
main { overflow-wrap: anywhere }
main.flow { max-width: 70rem }

.sheet {
  background: var(--card);
  border: 1px solid var(--line);
  border-radius: 1.1rem;
  padding: clamp(1rem, 3vw, 1.75rem);
}

.eyebrow {
  color: var(--primary-text);
  font: 700 1rem var(--font-sans);
  letter-spacing: 0.07em;
  text-transform: uppercase;
}

.dish-picture {
  display: block;
  flex: none;
  width: var(--picture-size, 5rem);
  height: var(--picture-size, 5rem);
  filter: drop-shadow(0 3px 3px #0003);
}

/* Two sets of see-through stripes cross to make gingham. */
.tablecloth {
  --picture-size: clamp(11rem, 26vw, 19rem);
  display: grid;
  place-items: center;
  padding: 1.5rem;
  background:
    repeating-linear-gradient(0deg, #5f8bbd38 0 1.5rem, transparent 0 3rem),
    repeating-linear-gradient(90deg, #5f8bbd38 0 1.5rem, transparent 0 3rem);
}

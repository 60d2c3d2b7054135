@import "stet/look";

/* This is the blue of the china in the pictures. */
@palette { color: #33557c; gray: warm }

/* The type and the controls are large, for older eyes and hands. */
:root {
  --font-size: 1.1875rem;
  --font-heading: "Iowan Old Style", "Palatino Linotype", Palatino, Georgia, "Liberation Serif", serif;
  --spacing: 5px;
  --radius: 0.7rem;
  --background: light-dark(#faf5ea, #1c1a17);
  --card: light-dark(#fffdf8, #272420);
  --muted-foreground: light-dark(#5c5347, #c2b9aa);
  --line: light-dark(#e2d8c3, #454037);
  --leaf: light-dark(#35682a, #9fd08a);
  --leaf-wash: light-dark(#eaf2df, #26331f);
  --blue-wash: light-dark(#e8eff7, #222e3c);
}

h1 { font-size: clamp(2rem, 5vw, 2.75rem) }
h2 { font-size: 1.7rem }
h3 { font-size: 1.35rem }
h1, h2, h3 { font-family: var(--font-heading); font-weight: 600; letter-spacing: 0; line-height: 1.15 }
small { font-size: 1rem }
main { overflow-wrap: anywhere }
main.flow { max-width: 70rem }
main :is(button, .button, select, input[type="date"], input[type="search"], input[type="text"]) { min-height: 3rem }
::placeholder { font-style: italic }

.sheet {
  background: var(--card);
  border: 1px solid var(--line);
  border-radius: 1.1rem;
  padding: clamp(1rem, 3vw, 1.75rem);
}

.eyebrow {
  color: var(--primary-text);
  font: 700 1rem var(--font-sans);
  letter-spacing: 0.07em;
  text-transform: uppercase;
}

.dish-picture {
  display: block;
  flex: none;
  width: var(--picture-size, 5rem);
  height: var(--picture-size, 5rem);
  filter: drop-shadow(0 3px 3px #0003);
}

.lesson { max-width: none; padding: 0.8rem 1rem; border-radius: var(--radius); background: var(--leaf-wash) }
.lesson strong { color: var(--leaf) }

.tiles {
  display: grid;
  grid-template-columns: repeat(auto-fill, minmax(9.5rem, 1fr));
  gap: 0.5rem;
  padding: 0;
  list-style: none;
}

.tiles li { margin: 0 }

.tile {
  --picture-size: 7.5rem;
  display: flex;
  flex-direction: column;
  align-items: center;
  justify-content: start;
  width: 100%;
  height: 100%;
  padding: 0.7rem 0.4rem;
  border-radius: var(--radius);
  color: inherit;
  text-align: center;
  text-decoration: none;
}

.tile:hover { background: var(--blue-wash) }
.tile strong { margin-block: 0.5rem 0.2rem; font: 600 1.2rem/1.15 var(--font-heading) }
.tile small { color: var(--muted-foreground) }

@media print {
  .actions { display: none }
}

/* A form is a few questions, each with large answers to tap. */
.form-width { width: 100%; max-width: 48rem; margin-inline: auto }
form.sheet { gap: 2rem }
form.sheet input[type="date"] { max-width: 14rem }
.question { display: grid; gap: 1rem; min-width: 0 }
.question legend, .asks { font: 600 1.45rem var(--font-heading) }
.question legend { margin-bottom: 0.6rem; padding: 0 }
.options { display: grid; grid-template-columns: repeat(auto-fill, minmax(min(13rem, 100%), 1fr)); gap: 0.7rem }

.option {
  display: flex;
  align-items: center;
  gap: 0.6rem;
  padding: 0.8rem;
  border: 2px solid var(--line);
  border-radius: var(--radius);
  cursor: pointer;
  --picture-size: 3.5rem;
}

.option input { flex: none; margin: 0 }
.option:hover { border-color: var(--primary-text) }
.option:has(:checked) { border-color: var(--primary-text); background: var(--blue-wash) }

.herb-pot { display: block; flex: none; width: var(--pot-width, 6.5rem); max-width: 100% }

.sill {
  display: flex;
  justify-content: center;
  padding-top: 0.75rem;
  border-bottom: 0.7rem solid light-dark(#c9a273, #6f563a);
  background: linear-gradient(light-dark(#dcebf5, #1d2938), light-dark(#f4f6ea, #2a3440));
}

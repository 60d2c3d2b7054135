.note-slip {
  margin: 0;
  padding: 0.7rem 1rem 0.8rem;
  background: #fcf0b8;
  color: #3a3014;
  box-shadow: 0 2px 5px #0002;
  rotate: -0.6deg;
  text-align: start;
}

figcaption { color: #665420; font-size: 1rem; margin: 0 }

blockquote {
  margin: 0;
  padding: 0;
  border: 0;
  color: inherit;
  font: italic 1.35rem/1.3 var(--font-heading);
  white-space: pre-line;
}

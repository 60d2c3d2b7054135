.glance { margin-top: 2.5rem; --gap: 1.25rem }
.words { flex: 1 1 18rem; --gap: 0.5rem }
.plates { --gap: 0.5rem; --picture-size: 4rem }
.goal { --picture-size: 7rem }

.shelf { margin-top: 2rem }

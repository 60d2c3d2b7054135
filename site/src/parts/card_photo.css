.photo { max-width: 44rem }
img { display: block; width: 100% }

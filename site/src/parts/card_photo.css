.photo { max-width: 44rem }
.photo :global(button) { min-width: 3rem }

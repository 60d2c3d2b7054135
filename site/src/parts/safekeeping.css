/* A toast may still be at the bottom of the window. */
.report { scroll-margin-bottom: 5rem }

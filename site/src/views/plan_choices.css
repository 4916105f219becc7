.choices { grid-template-columns: repeat(3, minmax(0, 1fr)) }

/* A blend's name needs the width of a phone, so only the pace and its length share a row. */
@media (max-width: 48rem) {
  .choices { grid-template-columns: repeat(2, minmax(0, 1fr)) }
  label:not(.short) { grid-column: 1 / -1 }
}

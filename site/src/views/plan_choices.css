/* A blend's name needs the width of a phone, so there only the pace and its length share a row. */
.choices { grid-template-columns: repeat(2, minmax(0, 1fr)) }

@media (max-width: 36rem) {
  label:not(.short) { grid-column: 1 / -1 }
}

@media (width > 36rem) {
  .choices { grid-template-rows: repeat(3, auto); grid-auto-flow: column }
}

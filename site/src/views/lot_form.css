/* For a word or a third decimal, the browser's own message doesn't say what would do. This one
   keeps its room while it's hidden, so that Cancel doesn't move as it's pressed. */
.refusal { visibility: hidden; align-self: end; margin: 0; font-size: 0.85rem; line-height: 1.2 }
label:has(:user-invalid) + .refusal { visibility: visible }

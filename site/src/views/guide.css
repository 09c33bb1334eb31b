.guide { width: min(40rem, 100% - 2rem); max-width: none }
.guide p { margin-block: 10px }

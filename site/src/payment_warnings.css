p { max-width: none; margin: 0 }

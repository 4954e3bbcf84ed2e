main { max-width: 1720px; margin: 0 auto; padding: 0 20px }

form { max-width: none; --column-width: 11rem }

.alert { max-width: none; margin-bottom: 1rem }

.alert { flex-wrap: wrap; max-width: none; margin-bottom: 1rem }

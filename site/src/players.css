progress { width: 5rem }

.badge { margin-inline-end: 0.35rem }

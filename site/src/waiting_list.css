.waiting-list { margin-top: 0.75rem }

.manifest { margin-top: 0.75rem }

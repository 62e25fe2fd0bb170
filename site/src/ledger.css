h2 { margin-bottom: .75rem }

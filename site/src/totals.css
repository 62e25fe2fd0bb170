h2 { margin-bottom: .75rem }
small { display: block; margin-top: .5rem }

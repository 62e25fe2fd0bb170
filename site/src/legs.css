.legs button { padding-inline: .4rem }

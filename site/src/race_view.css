.stage { padding: 0; overflow: hidden }

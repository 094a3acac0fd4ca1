
1375355500 9416 16 2 5285

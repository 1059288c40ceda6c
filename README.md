# Called In for Supper

A game about damming a rainy gutter, served over TCP to any line-by-line client.


3456351263 37291 35 2 5708

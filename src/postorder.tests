expect Postorder.of([2, 3, 4, 4, no_step, no_step]).steps == [0, 2, 1, 3, 4, 5]
expect count_descendants([2, 3, 4, 4, no_step, no_step]) == [0, 0, 1, 1, 4, 0]

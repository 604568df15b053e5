expect majority([1, 4, 4, 2, 4]) == 4

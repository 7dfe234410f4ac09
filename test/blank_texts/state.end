
2715315745 22996 42 2 4888

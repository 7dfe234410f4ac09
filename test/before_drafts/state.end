
72729473 16463 41 2 4614

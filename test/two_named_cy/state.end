
770676816 16336 30 2 4614


244376479 11115 15 2 9623

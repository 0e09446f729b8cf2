
506339153 11230 15 2 8502

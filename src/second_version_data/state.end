
4169897601 2732 12 2 1986

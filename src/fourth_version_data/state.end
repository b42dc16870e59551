
3424620518 3160 11 2 2346


1852376146 3158 11 2 2305

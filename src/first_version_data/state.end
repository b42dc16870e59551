
1979444638 2538 11 2 1864

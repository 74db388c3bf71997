
1937351026 2383 13 2 1652

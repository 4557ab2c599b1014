
1841559052 55696 80 2 6467

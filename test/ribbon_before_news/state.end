
1730884077 6539 15 2 4965

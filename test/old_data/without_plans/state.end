
1094803275 19714 20 2 5534

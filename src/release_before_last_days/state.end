
1367987702 19474 32 2 5921

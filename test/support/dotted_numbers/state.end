
1604562027 8544 11 2 5449


2779349904 21148 29 2 5217

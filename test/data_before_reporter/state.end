
2615623766 2938 8 2 2547

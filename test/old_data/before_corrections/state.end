
2643738908 21312 40 2 5047

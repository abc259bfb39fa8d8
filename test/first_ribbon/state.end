
2446717854 7367 17 2 4840

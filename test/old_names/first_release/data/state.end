
2714788677 9848 25 2 4434


677218544 8752 19 2 4434

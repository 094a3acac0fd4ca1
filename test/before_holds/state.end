
3875859337 11301 22 2 5383

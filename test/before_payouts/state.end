
3956676599 7949 15 2 4359


896208818 15079 25 2 5158

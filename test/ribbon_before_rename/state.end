
3716553470 8745 19 2 5675
